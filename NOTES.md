# Notes

## Open questions
- Does "any century" include the day the temple was finished? Here it does: a visitor can stand in
  year 0, and at the end of each of the ten centuries.
- The spec has both the stones and the inhabitants explain the ruin. Here the stones tell what really
  happened, and only the inhabitants are limited to what survives or was handed down.
- Do roots count as support? Here a living trunk can hold up one stone, which falls if the trunk dies.

## What must always hold
1. Every stone is in exactly one place in each century. None is lost, doubled, or put where another
   already is.
2. A stone keeps its carvings wherever it goes.
3. Nothing stays standing without support, and nothing falls without a cause.
4. Inhabitants explain the ruin only from what survives in their time or has been handed down.
5. Newcomers use only rooms that are fit for what they want.
6. The same seed always grows the same history, however I wander in it, and moving the seed grows
   another.
7. Nothing that I type ends my visit, unless I ask to leave.
