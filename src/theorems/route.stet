// A rule about any list of stops, which the lemmas in proofs/ build on too.
part of route

// Nobody relies on anyone else's stop to be on time: without it, every other stop is no later.
pub proof fn skipping_makes_nobody_later(
  roads: Roads,
  origin: Place,
  leaves: Int,
  stops: [Stop],
  skipped: Int,
  at: Int,
) {
  require 0 <= skipped < stops.size and 0 <= at < stops.size - 1
  claim arrival(roads, origin, leaves, stops.without(skipped), at)
    <= arrival(roads, origin, leaves, stops, if at < skipped { at } else { at + 1 })

  if at > 0 {
    skipping_makes_nobody_later(roads, origin, leaves, stops, skipped, at - 1)
  }
}
