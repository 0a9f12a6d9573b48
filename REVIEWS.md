# Reviews

## 2027-01-09, after glass (b3a5269)

**No bug found.** Some known gaps could hurt a maker, and are listed below for the owner.

### What I tried
- 40,000 small random shows with glass, seats, turntables and secret pieces, against a model that I wrote from README.md and NOTES.md. It followed each cue sheet tick by tick for collisions, motors, secrets and holds, and compared 1.8 million frames, in characters and in color, from every seat. It also tried every step, up to 4,000 arrangements, for each refusal and each curtain that wasn't for lateness. They always agreed.
- 10,000 such shows at up to 16 times the size, with efforts from 1 up. None panicked or took 10 s.
- 30,000 full-size stages whose changes were known to be possible. The planner gave up on 6, as in gap 1.
- Large shows: 1,000 flats in one groove, 400 secret pieces, 50 seats, tracks of a million notches, 100,000 scenes, and a ghost that crosses behind two leapfrogging screens. Each took under 3 s. A turntable 120 cells across, of random glass and paint, with 360 notches and four seats, took 13 s and 1 GB.
- Odd scripts: CR LF, a byte order mark, `/` and `|` as glass, a script given twice or cut short, and one read from /dev/stdin. Also options at their limits, a full or closed output, and `play` on terminals that just fit and just don't.

### Gaps for the owner to decide
README.md or NOTES.md names each of these. The worst is first.

1. **A show that can be played is refused if the search gives up behind the curtain too.** That happened on 2 of 10,000 tightly packed stages. Ten times the effort solved one. The other is below, with `opening 60 60` and each piece a solid rectangle. It ends with exit code 1 and "the search for a way to move p9 gave up (a larger --effort may find one)", even at 100 times the usual effort. Yet 13 moves in full view will do. The planner finds them at a tenth of the size, and accepts them at full size if each is given its own scene. On 4 of 20,000 other stages, giving up only brought a needless curtain.

   | Piece | Width by height | `at` | Travel | Scene 1 | Scene 2 |
   |-|-|-|-|-|-|
   | p0 | 10 by 20 | 50 0 1 | fly 40 | 0 | 0 |
   | p1 | 30 by 10 | 0 20 1 | slide 30 | 10 | 20 |
   | p2 | 10 by 30 | 50 0 1 | fly 30 | 30 | 20 |
   | p3 | 10 by 20 | 40 0 1 | fly 40 | 20 | 30 |
   | p4 | 30 by 10 | 0 50 1 | slide 30 | 20 | 0 |
   | p5 | 10 by 20 | 0 0 1 | fly 40 | 0 | 10 |
   | p6 | 20 by 10 | 0 30 1 | slide 40 | 10 | 20 |
   | p7 | 10 by 20 | 0 0 1 | fly 40 | 30 | 30 |
   | p8 | 10 by 20 | 10 0 1 | fly 40 | 40 | 30 |
   | p9 | 10 by 20 | 30 0 1 | fly 40 | 0 | 40 |

2. **A tight `within` can bring a needless curtain, with no hint that more effort would help.** Take `clutch 1` and twelve cloths that can't touch, which fly 2, 2, 2, 3, 4, 5, 7, 7, 8, 8, 9 and 9 cells. With `within 30` they get a curtain change of 43 ticks, as "the quickest open change found takes 31 ticks". With `--effort 200000` they get an open change of 30. It missed 35 of 300 such exact fits, by at most 2 ticks.
3. **The ticks in that reason can be more than the planner needs.** Seven such cloths that fly 3, 3, 2, 2, 1, 1 and 1 cells are told "11 ticks" with `within 8`, yet `within 9` gets an open change of 9. A maker would think that 11 was the least.
4. **A real audience can see a secret that counts as hidden.** In each case a piece of one cell flies up from under the floor, and gets an open change.
   - Between seats: with `seat left -100 0`, it rises to 10 0 9, behind cells at 10 0 1 and 2 0 1. Adding `seat mid -50 0` shows that nothing hides it from halfway between.
   - By rounding: with `seat left -10 0`, it rises to 10 0 4, behind a cell at 10 0 1. A real line of sight from that seat sees about a third of it.
5. **A secret piece's own glass needs cover,** which is the open question in NOTES.md. A gull that slides behind a cloud gets an open change. With a row of glass below the cloud's edge it gets the curtain, as "nothing can hide gull", which doesn't mention the glass.
6. **A comment after a row becomes scenery, without warning.** `|## // wall` draws `## // wall`.
7. **Very large input.** Two turntables of 36,000 notches that can touch took 18 s and 2.6 GB, against 0.2 s at 3,600. Drawing an opening of a million by a million ends at once with exit code 102.

## 2027-01-09, a second review of the same code (3eacb9a)

**Two bugs found.** There are also two more gaps for the owner.

### Bugs
1. **A change that the planner makes in full view is refused once a secret piece needs the curtain.** The script has `opening 15 15` and these pieces in this order, each a solid rectangle of `#`. Only the ghost is `secret`. It's in front of the others, and can't touch them.

   | Piece | Width by height | `at` | Travel | Scene One | Scene Two |
   |-|-|-|-|-|-|
   | p0 | 3 by 9 | 3 0 2 | fly 6 | 0 | 6 |
   | p1 | 9 by 3 | 0 0 2 | slide 6 | 6 | 3 |
   | p2 | 3 by 3 | 6 0 2 | fly 12 | 6 | 3 |
   | p3 | 3 by 3 | 12 0 2 | fly 12 | 9 | 3 |
   | p4 | 6 by 3 | 0 6 2 | slide 9 | 9 | 9 |
   | p5 | 3 by 3 | 0 9 2 | slide 12 | 0 | 12 |
   | p6 | 3 by 6 | 0 0 2 | fly 9 | 0 | 9 |
   | p7 | 6 by 3 | 0 3 2 | slide 9 | 9 | 0 |
   | ghost | 1 by 1 | 0 0 1 | slide 1 | 0 | 1 |

   - **The right answer** from `plan` is a curtain change, as "nothing can hide ghost". Without `secret`, the same effort finds an open change of 41 ticks, and with `within 0` too it plays those moves behind the curtain. Every move that's safe in view is safe there. README.md says that if the first search gives up, "15 more are tried with other preferences", and makes no exception for a curtain change.
   - **The program** refuses the whole show, with exit code 1: "scene 2, Two: even behind the curtain, the search for a way to move p3 gave up (a larger --effort may find one)".
   - It happened on 3 of 30,000 packed stages with such a ghost. `--effort 200000` solves this one, but another was still refused at `--effort 2000000`. It differs from gap 1 above, whose stage the planner can't solve in view either.

2. **Two finely notched turntables that can touch take minutes, even if nothing moves.** With `opening 160 80`, put `piece a` at 20 0 40 and `piece b` at 60 0 40, each with `turn 3600`. Each is a flat fir tree, 60 by 60: centered rows of 2, 2, 4, 4 and so on up to 60, 60 `#`, from the top down. The only scene has `set a 900`.
   - **The right answer** is a cue sheet of one scene, in seconds. NOTES.md says that this is "seconds once both have thousands" of notches, and test/arcade.py's turntable has as many and is wider. Gap 7 above gives 0.2 s for a pair with 3,600.
   - **The program** prints the right sheet after 85 s on four cores. With a 60 by 60 checkerboard of `#` and air for each picture, it takes 244 s. With `turn 360` and `set a 90`, these take 0.7 s and 3 s. The trees take 0.3 s at 3,600 if b is out of reach, at 90 0 40.

### More gaps for the owner to decide
README.md names both, under "How quick a change is" and "Finding a change when there is one".

8. **With a secret piece, two moves can miss `within` by a long way, and more effort doesn't help.** Take `opening 20 5`, `clutch 1` and a fixed wall of 10 by 3 at 0 0 1. Behind it are two pieces of one cell: a secret ghost at 0 1 2 with `slide 9`, and a rod at 8 0 2 with `fly 10`. The second scene sets ghost 9 and rod 10. Starting both at once takes 12 ticks, and the wall hides the ghost all the way. The planner does that if the ghost isn't secret. But as it is, the rod waits for the ghost, which takes 21. So even `within 20` gets a curtain change of 35 ticks, at 100 times the usual effort too.
9. **Four pieces are enough for the search to give up and bring a needless curtain.** Take `opening 112 32` and the solid rectangles below, of which p0 is secret. At a sixteenth of the size, or with `--effort 200000`, they get an open change. That happened to 19 of 13,067 small stages with secrets and open changes, when made 16 times as large.

   | Piece | Width by height | `at` | Travel | Scene 1 | Scene 2 |
   |-|-|-|-|-|-|
   | p0 | 32 by 16 | -32 16 4 | slide 112 | 96 | 16 |
   | p1 | 16 by 16 | 80 0 1 | fly 32 | 16 | 16 |
   | p2 | 16 by 32 | -16 0 2 | slide 80 | 32 | 32 |
   | p3 | 32 by 32 | -16 0 1 | slide 64 | 64 | 0 |

### What else I tried
Nothing else was wrong.
- 3,600 random shows up to 160 cells wide, with ragged and thick pieces, turntables, seats and glass. None panicked or took 5 s. I compared one core with three, and frames of `play` with `show --at`, in characters and in color.
- Those of them without glass or seats, against builds from before glass (264c569) and before seats (3d78ab6). The cue sheets and frames were the same. A show of 50,000 scenes was planned as quickly.
- 1,500 stages of up to 100 pieces with scenes chosen at random, many of them impossible. None took over a second. With many impossible changes in one show, the first was blamed on any number of cores.
- A ring turning around another turntable, six secret turntables side by side, 3,000 snowflakes, a thick secret piece with 30 seats, and a change of a million million ticks.
- Titles in Persian, Japanese and emoji, marks that look like numbers, pieces named `scene` or `|`, a row of 80 million cells, a link or a folder as the script, the program's own output as its script, and signals during `play`.

### Since then
Both bugs are fixed, and so are the stages in gaps 1, 8 and 9. Gap 5 is now a rule. The other gaps stay as they are.
