# Notes

## Rules that must always hold
1. No two pieces are ever in the same space, whether they're standing or moving. Nothing ever passes through a pane of glass.
2. A motor drives only one piece at a time, and a piece is driven by only one motor, which has to reach it.
3. Nobody in a seat that I named, or straight in front, ever sees a secret piece move, not even through glass, or through a turntable or past its edge. Its own glass has to be hidden like the rest of it.
4. The curtain comes down only when the planner has found no acceptable open change. That's one that keeps these rules, and takes no longer than the scene's `within`, if it has one. A seat brings the curtain only if no change is found that's hidden from everyone. A turntable that really covers a secret piece counts as its cover.
5. Every scene is shown exactly as I set it, for as long as I asked, and nothing moves while it's held.
6. Marking a piece secret may bring the curtain, but never gets a show refused, so long as each change has at most four secret pieces in play. Those are the ones that it moves, that can touch another piece, or that can hide a secret one. With five or more, a show that was playable only by the luck of its other marks may be refused, but never one that's playable with no marks. (On 4,000 packed stages with up to nine secret pieces, I met that limit nine times, always at an `--effort` of 300 or less.)
7. `--effort` bounds every search. The searches after the first round are made only for a change that would otherwise get the curtain or be refused.

## Other rules

### The curtain and the cue sheet
- A late change gets the curtain even if that makes it later still, as a change behind the curtain has no time limit. A cart that needs 12 ticks and is given `within 11` gets a curtain change of 22, and the later scenes start later. `within 0` brings the curtain for any change that moves something.
- A late change's reason has the fewest ticks of the first round that found an order, and a `within` below that figure can sometimes be met. Seven cloths that fly 3, 3, 2, 2, 1, 1 and 1 cells with `clutch 1` are told "11 ticks" with `within 8`, yet `within 9` gets an open change of 9.
- A search may spend its whole effort before it gives up, even if there are too few covers for all the seats. The planner isn't to stop sooner, since I can lower `--effort`.
- The curtain moves one row a tick, on motor A, through a clutch like any other piece. The show starts and ends with it open.
- The planner may move any piece during a change, even one that neither scene sets, and puts it back.
- "Nothing can hide" is about the first secret piece that gets stuck, even if a later one can't be hidden from the front. A turntable that one seat would see going one way round, and only another going the other, gets one of the other reasons.
- "No order of moves" names a piece from among those that are stuck together. The fault may lie with another of them.

### Space and hiding
- A piece that's between two notches takes up all the space that it sweeps, and is drawn at the notch that it last reached.
- A cover may move before a secret piece gets behind it, or once that has passed. The curtain hides it only when it's fully closed. A secret piece may be seen while it stands still.
- A turntable takes up every cell that it's partly over, and if it's secret, all of those have to be hidden. It isn't drawn in one that only its glass is over. While it turns it's given a margin of an eighth of a cell, so it can't turn while it's flush against another piece. It has to stay at depth 1 or more all the way round.
- A turntable's real shape is the cells of its pictures that aren't glass, each a solid cube, turned about the axle. Only the parts that are nearer than a cell's front count toward hiding it. Its cubes may cover a cell between them, but two pieces never add up their parts of one. A gap under a thousandth of a cell may be ignored, and one of up to two millionths is.

### The command and its limits
- A seat's name may be any word, even a piece's name or `front`. A `--seat` that the script doesn't have is refused before the show is planned.
- `play` refuses a terminal that's too small for the picture. Into a pipe, or on a terminal of any size with `TERM=dumb`, it prints one frame after another.
- A number in a script is at most a million either way, so that sums can't overflow. Nothing else is limited.
- Memory grows with the pictures, with the opening when it's drawn, with a turntable's notches (by half as much again for the front and for each seat, if another piece is secret), with the space that a secret piece or its cover sweeps, and with `--effort` for each core.
- Two turntables that can touch take time and memory for each pair of their notches, which is a few seconds once both have thousands. From a seat that's high or low, a piece takes time for each pair of its depths that can come into view, which is seconds if it's both 100,000 thick and flies as far.
