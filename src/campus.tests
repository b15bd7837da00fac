import random
import ./by_hand

const sample = `
  {
    "places": ["depot", "gym"],
    "travel_seconds": [[0, 60], [90, 0]],
    "vans": [
      {"name": "A", "seats": 4, "start": "gym"},
      {"name": "B", "seats": 2, "wheelchairs": 1, "start": "depot"}
    ],
    "policy": {"hold_seconds": 20}
  }
  `

// Returns what's wrong with the sample once `from` has been changed to `to`.
fn problem(from: Str, to: Str) -> Text {
  _ = parse(sample.replace(from, to)) catch e { return e.reason }
  "nothing"
}

test "a campus is read, with defaults for what it leaves out" {
  campus = parse(sample)
  expect campus.roads.between(0, 1) == 60 and campus.roads.between(1, 0) == 90
  expect campus.policy == Policy { hold_seconds: 20 }
  expect campus.vehicles == [
    Vehicle { name: "A", room: Room { seats: 4, wheelchairs: 0 }, start: 1 },
    Vehicle { name: "B", room: Room { seats: 2, wheelchairs: 1 }, start: 0 },
  ]
}

test "a campus that makes no sense is refused" {
  expect problem(`"gym"]`, `"depot"]`) == "two places are named depot"
  expect problem(`"B"`, `"A"`) == "two vans are named A"
  expect problem(`: "gym"`, `: "pool"`) == "van A starts at pool, which isn't a place"
  expect problem("[90, 0]", "[90]") == "travel_seconds needs 2 rows of 2 times"
  expect problem(", [90, 0]", "") == "travel_seconds needs 2 rows of 2 times"
  expect problem("[90, 0]", "[90, 1]") == "the travel time from gym to itself has to be 0"
  expect problem("90", "-1").contains("must be 0 to 86400")
  expect problem("20}", "0}").contains("hold_seconds can't be 0")
  expect problem("20}", "301}").contains("slack_seconds can't be less than hold_seconds")
  expect problem("hold_seconds", "hold_secs").contains("Did you mean hold_seconds?")
  expect parse(`{"places": [], "travel_seconds": [], "vans": []}`) fails Invalid {
    reason: "there are no vans",
  }
}

test "each drive takes the quickest way that the campus file gives" (seed: u32) {
  var rng = random.new(seed)
  size = 1 + rng.below(6)
  direct: Table = List.filled_by(size, from => List.filled_by(size, to => {
    if from == to {
      0
    } else {
      [0, 1 + rng.below(9), rng.below(day), day, day][rng.below(5)]
    }
  }))

  roads = parse(json.encode(CampusFile {
    places: List.filled_by(size, place => "p{place}"),
    travel_seconds: direct,
    vans: [VanEntry { name: "A", seats: 1, start: "p0" }],
  })).roads

  for from in 0..size {
    for to in 0..size {
      expect roads.between(from, to) == by_hand.quickest(direct, from, to)
    }
  }
}
