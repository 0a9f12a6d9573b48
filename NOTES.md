# Notes

## Open questions about the spec
- **What makes an open change "acceptable"?** Taken as: it keeps the rules below, and takes no longer than the scene's `within`, if it has one. A change behind the curtain has no time limit.
- **Hidden from where?** Taken as: from straight in front, which is the view that's drawn. Seats at the sides aren't considered.
- **What moves the curtain?** Taken as: one of the same three motors, through a clutch.
- **Should the curtain come down when it only makes a late change later?** Taken as: yes. A cart that needs 12 ticks and is given `within 11` gets a curtain change of 22. The alternative is to play the late open change, or to refuse the show.
- **Should a search that gives up bring the curtain?** Taken as: yes, and the cue sheet says why. At full size that happened to 8 of 4,000 crowded changes that could have been open, and one still gave up at 100 times the effort. The alternative is to refuse the show.
- **How much does a turntable hide?** Taken as: every cell that it's drawn in, even one that it's only partly over. So a post one cell wide hides three at 45 degrees, where a real one would hide less than one and a half. The alternative is to count only cells that it covers fully, which is safer for a real model and brings more curtains.

## Rules that must always hold
1. No two pieces are ever in the same space, whether they're standing or moving.
2. A motor drives only one piece at a time, and a piece is driven by only one motor, which has to reach it.
3. The audience never sees a secret piece move.
4. The curtain comes down only when the planner has found no acceptable open change.
5. Every scene is shown exactly as I set it, for as long as I asked.

## Other rules
- A piece that's between two notches takes up all the space that it sweeps, and is drawn at the notch that it last reached.
- A turntable takes up every cell that it's partly over. While it turns it's given a margin of an eighth of a cell, so it can't turn while it's flush against another piece. It has to stay at depth 1 or more all the way round.
- Only scenery that's standing still hides a secret piece, and the curtain only when it's fully closed. A cover may move before the secret piece gets behind it, or once that has passed. A secret piece may be seen while it stands still.
- The planner may move any piece during a change, even one that neither scene sets, and puts it back.
- Nothing moves while a scene is held. The show starts and ends with the curtain open.
- The curtain moves one row a tick, on motor A. It closes before anything else moves, and opens when all is done, so a change that was too slow in full view may take longer still. The later scenes then start later.
- A scene with two pieces in one space, or a change that's impossible even behind the curtain, refuses the whole show.
- "No order of moves" names a piece that the change moves, from among those that are stuck together. The fault may lie with another of them.
- A number in a script is at most a million either way, so that sums can't overflow. Nothing else is limited, and memory grows with the pictures, with the opening when it's drawn, with a turntable's notches, with the space that a secret piece or its cover sweeps, and with `--effort` for each core. If it runs out, the exit code is 102. Two turntables that can touch take time for each pair of their notches, which is seconds once both have thousands.
- `play` refuses a terminal that's too small for the picture. Into a pipe, it prints one frame after another.
