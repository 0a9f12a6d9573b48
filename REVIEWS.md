# Reviews

## 2027-01-09, after glass (b3a5269)

**No bug found.** Some known gaps could hurt a maker, and are listed below for the owner.

### What I tried
- 40,000 small random shows with glass, seats, turntables and secret pieces, against a model that I wrote from README.md and NOTES.md. It followed each cue sheet tick by tick for collisions, motors, secrets and holds, and compared 1.8 million frames, in characters and in color, from every seat. It also tried every step, up to 4,000 arrangements, for each refusal and each curtain that wasn't for lateness. They always agreed.
- 10,000 such shows at up to 16 times the size, with efforts from 1 up. None panicked or took 10 s.
- 30,000 full-size stages whose changes were known to be possible. The planner gave up on 6, as in gap 1.
- Large shows: 1,000 flats in one groove, 400 secret pieces, 50 seats, tracks of a million notches, 100,000 scenes, and a ghost that crosses behind two leapfrogging screens. Each took under 3 s. A turntable 120 cells across, of random glass and paint, with 360 notches and four seats, took 13 s and 1 GB.
- Odd scripts: CR LF, a byte order mark, `/` and `|` as glass, a script given twice or cut short, and one read from /dev/stdin. Also options at their limits, a full or closed output, and `play` on terminals that just fit and just don't.

### Gaps for the owner to decide
README.md or NOTES.md names each of these. The worst is first.

1. **A show that can be played is refused if the search gives up behind the curtain too.** That happened on 2 of 10,000 tightly packed stages. Ten times the effort solved one. The other is below, with `opening 60 60` and each piece a solid rectangle. It ends with exit code 1 and "the search for a way to move p9 gave up (a larger --effort may find one)", even at 100 times the usual effort. Yet 13 moves in full view will do. The planner finds them at a tenth of the size, and accepts them at full size if each is given its own scene. On 4 of 20,000 other stages, giving up only brought a needless curtain.

   | Piece | Width by height | `at` | Travel | Scene 1 | Scene 2 |
   |-|-|-|-|-|-|
   | p0 | 10 by 20 | 50 0 1 | fly 40 | 0 | 0 |
   | p1 | 30 by 10 | 0 20 1 | slide 30 | 10 | 20 |
   | p2 | 10 by 30 | 50 0 1 | fly 30 | 30 | 20 |
   | p3 | 10 by 20 | 40 0 1 | fly 40 | 20 | 30 |
   | p4 | 30 by 10 | 0 50 1 | slide 30 | 20 | 0 |
   | p5 | 10 by 20 | 0 0 1 | fly 40 | 0 | 10 |
   | p6 | 20 by 10 | 0 30 1 | slide 40 | 10 | 20 |
   | p7 | 10 by 20 | 0 0 1 | fly 40 | 30 | 30 |
   | p8 | 10 by 20 | 10 0 1 | fly 40 | 40 | 30 |
   | p9 | 10 by 20 | 30 0 1 | fly 40 | 0 | 40 |

2. **A tight `within` can bring a needless curtain, with no hint that more effort would help.** Take `clutch 1` and twelve cloths that can't touch, which fly 2, 2, 2, 3, 4, 5, 7, 7, 8, 8, 9 and 9 cells. With `within 30` they get a curtain change of 43 ticks, as "the quickest open change found takes 31 ticks". With `--effort 200000` they get an open change of 30. It missed 35 of 300 such exact fits, by at most 2 ticks.
3. **The ticks in that reason can be more than the planner needs.** Seven such cloths that fly 3, 3, 2, 2, 1, 1 and 1 cells are told "11 ticks" with `within 8`, yet `within 9` gets an open change of 9. A maker would think that 11 was the least.
4. **A real audience can see a secret that counts as hidden.** In each case a piece of one cell flies up from under the floor, and gets an open change.
   - Between seats: with `seat left -100 0`, it rises to 10 0 9, behind cells at 10 0 1 and 2 0 1. Adding `seat mid -50 0` shows that nothing hides it from halfway between.
   - By rounding: with `seat left -10 0`, it rises to 10 0 4, behind a cell at 10 0 1. A real line of sight from that seat sees about a third of it.
5. **A secret piece's own glass needs cover,** which is the open question in NOTES.md. A gull that slides behind a cloud gets an open change. With a row of glass below the cloud's edge it gets the curtain, as "nothing can hide gull", which doesn't mention the glass.
6. **A comment after a row becomes scenery, without warning.** `|## // wall` draws `## // wall`.
7. **Very large input.** Two turntables of 36,000 notches that can touch took 18 s and 2.6 GB, against 0.2 s at 3,600. Drawing an opening of a million by a million ends at once with exit code 102.
