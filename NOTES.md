# Notes

## Open questions
- **May a van that's already late take a new ride?** Not here. Any promise that its plan breaks
  keeps new rides off it, even ones that would go after the late stop.
- **Should rides survive a crash?** SPEC.md doesn't ask for it, so nothing is saved.
- **Can an accepted ride be canceled, or moved off a broken-down van?** Not here. It stays on its
  van until the driver reports the drop-off, or that the rider is missing.

## Rules that must always hold
1. Nobody's promised pickup or arrival is broken to fit someone else in.
2. A van is never planned to carry more people than it has seats, or more wheelchairs than it has
   spaces.
3. Whoever is picked up is dropped off later, by the same van.
4. A driver's next stop isn't changed to fit someone in.
5. A student gets the best offer there is, and only rides if they accept it in time.
6. Closing strands nobody: the worker keeps going until every accepted ride is finished.
