# Notes

## Open questions about the spec
- **Is an unlisted level secret?** We took "listed" to mean "shown in lists". Whoever has a level's
  id can still fetch it and upload runs, so a week of offline play isn't refused because its author
  has just broken the level.
- **What is an author's "own" recording?** One that their account uploaded. The service can't tell
  a person's presses from a program's, so it only makes sure that nobody is shown another's buttons.
- **Which physics?** The spec gives none, so we chose them. Changing them would change every stored
  time, and needs a release that tries every run again.

## What must always hold
1. A level is listed only when its author's own recording reaches the goal, in the level as it is
   now.
2. My time is the frame count from the service's replay, whatever my device claims.
3. No speed lets a runner pass through a solid tile.
4. After an edit, no time from the old level is ranked, and every old run is tried again.
5. I'm ranked by my best run, and the ghost that I chase is the closest one that's really faster.
6. Only I can change my levels and runs, and only a curator picks the weekly levels.
7. A run that the service has accepted is never lost, or counted twice.
