import ../samples { delay, request }

test "withdrawals come before the estimates as time passes, and after them at a report" {
  var night = demo_night([("slack_seconds", 3), ("hold_seconds", 3), ("stop_seconds", 1)])
  night.book("ann", "depot", "library")
  _ = night.wait_until(2)
  expect night.tell(request("bob", "library", "union")) == ["offer 1 to bob: owl 123/126 214/217"]
  if each(true, false) {
    expect night.wait_until(5) == [
      "offer 1 to bob withdrawn",
      "ann 4 125 late",
      "owl [+ann depot 4, -ann library 125]",
      "bob no_van",
    ]
  } else {
    expect night.tell(delay("owl", 3)) == [
      "ann 4 125 late",
      "owl [+ann depot 4, -ann library 125]",
      "offer 1 to bob withdrawn",
      "bob no_van",
    ]
  }
}
