# Notes

## Open questions about the spec
- Is rule 8 good enough for a change with more than four secret pieces in play? Those are the ones that it moves, that can touch another piece, or that can hide a secret one. A mark changes the course of a search, so before it refuses a show, the planner tries again without each choice of their marks. Those choices double with each piece, so it tries only 14, besides having no marks at all. With a fifth piece, a show that was playable only by the luck of its other marks could be refused, though never one that's playable with no marks. To close that gap, a refusal would have to take twice as long for each further piece.

## Rules that must always hold
1. No two pieces are ever in the same space, whether they're standing or moving. Nothing ever passes through a pane of glass.
2. A motor drives only one piece at a time, and a piece is driven by only one motor, which has to reach it.
3. Nobody in a seat that I named, or straight in front, ever sees a secret piece move, not even through glass, or through a turntable or past its edge. Its own glass has to be hidden like the rest of it.
4. The curtain comes down only when the planner has found no acceptable open change. A seat brings it only if none is found that's hidden from everyone. A turntable that really covers a secret piece counts as its cover.
5. Every scene is shown exactly as I set it, for as long as I asked.
6. A script without seats gets the same cue sheet and pictures as before there were seats, and as quickly, except where the planner goes on to the later searches of rule 9.
7. A script without glass gets the same cue sheet and pictures as before there was glass, and as quickly, with the same exception.
8. Marking a piece secret may bring the curtain, but never gets a show refused.
9. A change that the first round of searches makes in full view keeps its moves and their timing, and is planned as quickly. Later searches are made only for a change that would otherwise get the curtain or be refused. `--effort` bounds every search.

## Other rules
- An open change is acceptable if it keeps the rules above, and takes no longer than the scene's `within`, if it has one. So `within 0` brings the curtain for any change that moves something. A change behind the curtain has no time limit.
- A late change gets the curtain even if that makes it later still. A cart that needs 12 ticks and is given `within 11` gets a curtain change of 22, and the later scenes start later.
- A late change's reason has the fewest ticks of the first round that found an order. The second round may have found fewer, though still too many, so a `within` below that figure can be met.
- If the search for an open change gives up, the curtain comes down, and the cue sheet says why. A search may spend its whole effort first, even if there are too few covers for all the seats. The planner isn't to stop sooner, since I can lower `--effort`.
- Hidden means hidden from straight in front and from every seat in the script, though different pieces may do it for each. Places between the seats aren't considered.
- A seat sees the slice at depth D shifted by RIGHT × D / 100 and UP × D / 100 cells, each rounded to the nearest, with halves away from zero. The opening and the curtain aren't shifted, and no seat sees anything below row 0.
- "Nothing can hide" names no seat if it's true of that piece from the front, and otherwise the first seat of which it's true. It's about the first secret piece that gets stuck, even if a later one can't be hidden from the front. A turntable that one seat would see going one way round, and only another going the other, gets one of the other reasons.
- A seat's name may be any word, even a piece's name or `front`. A `--seat` that the script doesn't have is refused before the show is planned.
- A piece that's between two notches takes up all the space that it sweeps, and is drawn at the notch that it last reached.
- Glass hides nothing, from the front or from a seat. A piece with glass hides just what it would if that were air, though a turntable's axle stays where the glass puts it.
- A turntable takes up every cell that it's partly over, and is drawn in those that more than its glass is over. If it's secret, all that it takes up has to be hidden. While it turns it's given a margin of an eighth of a cell, so it can't turn while it's flush against another piece. It has to stay at depth 1 or more all the way round.
- A standing turntable hides a cell exactly when its real shape covers the cell's whole width. That shape is the cells of its pictures that aren't glass, each a solid cube, turned about the axle, and only the parts that are nearer than the cell's front count. For a seat, it's cut into slices, which are shifted like any others. So it may be drawn over a cell that it doesn't hide.
- A turntable's cubes may cover a cell between them, but two pieces never add up their parts of one. A gap under a thousandth of a cell may be ignored, and one of up to two millionths is.
- Only scenery that's standing still hides a secret piece, and the curtain only when it's fully closed. A cover may move before the secret piece gets behind it, or once that has passed. A secret piece may be seen while it stands still.
- The planner may move any piece during a change, even one that neither scene sets, and puts it back.
- Nothing moves while a scene is held. The show starts and ends with the curtain open.
- The curtain moves one row a tick, on motor A, through a clutch like any other piece. It closes before anything else moves, and opens when all is done.
- A scene with two pieces in one space, or a change that's impossible even behind the curtain, refuses the whole show.
- "No order of moves" names a piece that the change moves, from among those that are stuck together. The fault may lie with another of them.
- A number in a script is at most a million either way, so that sums can't overflow. Nothing else is limited, and memory grows with the pictures, with the opening when it's drawn, with a turntable's notches (by half as much again for the front and for each seat, if another piece is secret), with the space that a secret piece or its cover sweeps, and with `--effort` for each core. If it runs out, the exit code is 102. Two turntables that can touch take time and memory for each pair of their notches, which is a few seconds once both have thousands. From a seat that's high or low, a piece takes time for each pair of its depths that can come into view, which is seconds if it's both 100,000 thick and flies as far.
- `play` refuses a terminal that's too small for the picture. Into a pipe, or on a terminal of any size with `TERM=dumb`, it prints one frame after another.
