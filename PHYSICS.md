# The physics
A handheld that follows this page gets the same path as the service, unit for unit. Every number
fits in 32 bits, and division rounds toward zero, as in C.

## The level
A tile is 256 units square. x grows to the right and y downward, from the top left corner. The level
is walled in above and at both sides, and open below.

| Symbol | Tile | Solid? |
|-|-|-|
| `.` | Air | No |
| `#` | Wall | Yes |
| `^` | Spring | Yes |
| `~` | Crumbling floor | Until it's gone. If it's first stood on in frame n, it's gone from frame n + 21 on |
| `S` | The start, exactly one | No |
| `G` | A goal, one or more | No |

A platform is a surface `width` tiles wide, which holds the runner only from above. After frame n:

    phase    = n % (2 * frames)
    progress = min(phase, 2 * frames - phase)
    left     = column * 256 + (to_column - column) * 256 * progress / frames
    top      = row * 256 + (to_row - row) * 256 * progress / frames

A platform may go at most one tile a frame. So `frames` has to be at least the distance from `column`
to `to_column`, and at least that from `row` to `to_row`, or the service refuses the level. A level
that was stored before this limit may have a faster platform, and plays by the same rules.

## The runner
The runner is 192 units wide and 224 high. Their position (x, y) is their top left corner, and their
feet are at y + 224. They start at rest, at (column * 256 + 32, row * 256 + 32) of the start tile.
They're riding the first platform that's right under their feet. If there's none, they're standing
if a solid tile is, and otherwise in the air.

To *move* by a distance, go one unit at a time, and stop before the first that would put any part of
the runner in a solid tile. The runner was *blocked* if they stopped short.

## A frame
Frames count from 1, at 60 a second.

1. **Steer.** The wanted speed is -40 for left, 40 for right, and 0 for both or neither. vx changes
   toward it by at most 4.
2. **Jump or fall.** If jump is held, wasn't held in the last frame, and the runner is standing or
   riding, vy is -90 and they're in the air. Otherwise add 10 to vy, or just 5 if jump is held and
   vy < 0, up to at most 112.
3. **Move sideways** by vx, plus how far the platform that they're riding goes sideways in this
   frame. If they're blocked, vx is 0.
4. **Look for a platform.** The fall is vy, plus how far the platform that they're riding sinks in
   this frame, if it sinks. A platform catches them if it now overlaps them from side to side, their
   feet aren't below where its top was before this frame, and the fall would take their feet to its
   top or past it. Of several, the highest does, and of those the first.
5. **Move up or down,** to the top of that platform, or else by the fall. If they reach the platform,
   they're riding it. If not, they're standing if vy >= 0 and a solid tile is right under their feet,
   and otherwise in the air. vy is 0 if they were blocked, or are riding or standing.
6. **Press the floor.** If they're standing, each crumbling floor under their feet has been stood on.
   If there's a spring under their feet, vy is -160 and they're in the air.
7. **End.** If any part of the runner is now in a goal tile, the run has `finished`, and its time is
   this frame's number. Otherwise, if y is at least the level's height, they `fell`. A recording that
   ends before either is `out_of_presses`.

## A recording
A recording is a list of holds with spaces between them, for at most 18,000 frames in all. A hold is
its buttons, which are `L`, `R` and `J` in that order or `-` for none, and then a number of frames.
So `R40 RJ12 -5` is right for 40 frames, right and jump for 12, and nothing for 5.
