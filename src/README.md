# How it works

## From `separate` to the solver

Each of these calls the next, often more than once, and adds one thing. A call skips a step that has
nothing to do.

| Step | Function | File | What it adds |
|-|-|-|-|
| 1 | `separate` | ../nudge.stet | Checks the indexes, and returns at once if nothing is wrong |
| 2 | `place_retrying` | mend/retry.stet | Looks for faults in the answer, and tries again with remedies |
| 3 | `place_carrying` | carry.stet | Folds each tidy group that it can into its frame, as one heavy box |
| 4 | `place_staying` | stay.stet | Pins the frames that a remedy keeps at home |
| 5 | `place_seated` | seats.stet | Ties the other tidy groups, and jammed ones, to their places in their frames |
| 6 | `place_growing` | grow.stet | Chooses which columns to hold. If no frame may grow, it calls `arrange` instead |
| 7 | `Grower.grow` | grow.stet | Finds the frames' sizes, and starts over if growth causes a clash |
| 8 | `spread`, then `improve` | spread.stet, arrange.stet | Finds the positions at those sizes. `arrange` is just these two |
| 9 | `Plan`, then `Solver` | plan.stet, solver.stet | Meets the separations on each axis, with the least sum of weight × distance² |

Only the files in mend/ look for faults in a finished answer, and no other file here imports them.
They tell the later steps what to do through `Scene.remedies`, which is empty in the first try.

| The fault | Is found in mend/ by | Has the remedy | Which is applied in |
|-|-|-|-|
| A table is out of order | reordered.stet | `:keep_order` | held.stet |
| Notes are left under a stranger | covered.stet | `:grow_clear` | cover.stet |
| A group is rearranged for nothing | scrambled.stet | `:keep_places` | seats.stet |
| Carrying has left a clash, or broken a column | rigid.stet | `:stay_home` | stay.stet |

mend/merge.stet then takes each part of the new answer that's better, and check.stet checks the
result.

## Sizes

`Grower.grow` runs these in a stretchy plan, in which a frame's edges are part of the solve
(stretch.stet).
1. Columns and tables are parted first (columns.stet, held.stet), and then boxes from the strangers
   that cover them (cover.stet). No later stage may undo what's held.
2. A group that has no room is parted, which grows its frame (room.stet).
3. The positions are found, and growth that's no longer needed is taken back (squeeze.stet).
4. If growth has caused a clash, it starts over with that pair kept apart (fence.stet).

## Positions

`spread` sweeps for clashes (sweep.stet), and gives each the cheaper of a sideways and a vertical
separation, counting all that would be pushed. `improve` then repeats these until nothing moves.
1. Take back movement that's no longer needed (settle.stet).
2. Lift out a box that's trapped (rescue.stet).
3. Repack a tight frame (repack.stet).
4. Bring back a box that's been pushed far (rescue.stet).
5. Have a light box make way for a heavy one (homecoming.stet).
6. Try the ways to arrange the few boxes that a clash involves (untangle.stet).
7. Send a whole group home (homecoming.stet).

## Checks

The spec functions, and the models in tests/plain.tests, look like copies of the code that they
check. Keep them separate from it, or one slip would change both. The tests' other shared helpers are
in tests/helpers.tests.
