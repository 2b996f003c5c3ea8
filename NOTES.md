# Notes

## Open questions about the spec

- **Is a size added or dropped for one style, or for its table?** For the table, and so for every
  style that shares it. To rework one style alone, move it to a table of its own first. The base
  size and the tolerances belong to each style.
- **May a size be dropped while it's a style's base?** Yes. That style's base becomes the next size
  up, or the next size down if there's none above.
- **What does a move to another table keep?** The base measurements and the tolerances. The other
  sizes follow the new table's steps, so approvals can lapse.
- **Does an approval lapse when its size is removed?** No, since the sample is outside no tolerance.
  The order is shown as unlinked, and is checked again if the size comes back.
- **Should a sample that was mapped to null find its size again in another table?** It doesn't. It
  waits for the table that it was left with, even if the style later returns to the one that it was
  ordered in. Until then it's shown as approved and unlinked, and no list picks such orders out.
- **Does an approval have to name the measurements that the buyer saw?** No. If a technician measures
  again in between, the new figures are approved, as long as they're within tolerance.
- **Are two names that look alike the same size?** Only if their bytes match. An invisible character,
  or an accent that's encoded in another way, makes a second size.
- **Does a lapsed approval return if the specification changes back?** Not by itself. The order
  stays lapsed, with no deviations, until the buyer approves or rejects it.
- **Who approves a sample?** Each style has one buyer, who sees no other buyer's styles or samples.
  Ids count up across all buyers, though, so a buyer can tell how many styles and orders exist.

## Rules that must always hold

1. Choosing a new base size changes no measurement, of this style or of any other.
2. Dropping a size leaves every remaining measurement identical to the millimeter, in every style
   that shares the table.
3. Adding a size disturbs no measurement of the sizes that were already there.
4. A size with an open sample order is never removed, whether by a drop or by a move.
5. An approval lapses only when the measured sample falls outside the new tolerance.
6. No sample is shown as approved while it's outside the tolerance of its specification.
7. Only technicians change a specification, and only a style's own buyer decides on its samples.

## Other rules

- A tolerance applies both ways, and a sample that's exactly on the limit is within it.
- A buyer can't withdraw an approval, and a closed order can't be measured again.
- Every size of every style has to measure 1 to 10,000 mm at each point. A step may be zero or
  negative, and a step or a tolerance that's sent is at most 10,000 mm long.
- A table's last size can't be dropped.
- A table's steps and points can't be edited directly. To regrade, move its styles to a new table.
- A style keeps the buyer and the points of measure that it was added with. Tables, styles and
  orders are never deleted.
- A move is refused if the new table lacks the style's base size or one of its points.
- A closed order whose size is mapped to null stays with its old table. It isn't judged by a size of
  the same name in the new one, and is linked again if the style moves back.
- Names have 1 to 80 printable bytes with no outer spaces, and are matched exactly, so M isn't m.
  A name can't be `.` or `..`, or have either between slashes or semicolons.
- A rework that keeps conflicting with other writes makes them all wait while it runs. That's a few
  seconds at the quotas, and at most 15.
- The quotas are 100 sizes, 100 points and 500 styles for a table, 2,000 orders for a style, and 50
  approved samples for each size of a style. A move that would go over one is refused. Approvals
  that a style has left with another table don't count toward a size of the same name.
