# Notes

## Open questions about the spec
- **What makes an open change "acceptable"?** Taken as: it keeps the rules below, and takes no longer than the scene's `within`, if it has one. A change behind the curtain has no time limit.
- **Hidden from where?** Taken as: from straight in front, which is the view that's drawn. Seats at the sides aren't considered.
- **What moves the curtain?** Taken as: one of the same three motors, through a clutch.

## Rules that must always hold
1. No two pieces are ever in the same space, whether they're standing or moving.
2. A motor drives only one piece at a time, and a piece is driven by only one motor, which has to reach it.
3. The audience never sees a secret piece move.
4. The curtain comes down only when the planner has found no acceptable open change.
5. Every scene is shown exactly as I set it, for as long as I asked.
