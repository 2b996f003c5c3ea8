# Notes

## Open questions about the spec

None.

## Rules that must always hold

1. Choosing a new base size changes no measurement, of this style or of any other.
2. Dropping a size leaves every remaining measurement identical to the millimeter, in every style
   that shares the table.
3. Adding a size disturbs no measurement of the sizes that were already there.
4. A size with an open sample order is never removed, whether by a drop or by a move.
5. An approval lapses only when the measured sample falls outside the new tolerance.
6. No sample is shown as approved while it's outside the tolerance of its specification.
7. Only technicians change a specification, and only a style's own buyer decides on its samples.
8. A rework happens whole or not at all, and lapses no approval that isn't in its `may_lapse`.
9. A preview changes nothing, and tells exactly what the real request would do at that moment.
10. A rework moves no remaining measurement, except by a regrade, or in a size that it drops and adds
    again.
11. A rename changes no measurement, step or tolerance of any style.
12. Every order in a renamed size follows it, with its status and measurements as they were.
13. A rename changes no order's status, and renaming straight back leaves everything as it was.
14. A request that asks for a preview never changes anything.
15. A revision changes no base measurement or tolerance that it doesn't give.

## Other rules

- A tolerance applies both ways, and a sample that's exactly on the limit is within it.
- A buyer can't withdraw an approval, and a closed order can't be measured again.
- Every size of every style has to measure 1 to 10,000 mm at each point. A step may be zero or
  negative, and a step or a tolerance that's sent is at most 10,000 mm long.
- To keep a figure, a revision leaves it out. A null gets 400.
- A table's last size can't be dropped.
- A table's points can't be edited. To change those, move its styles to a new table.
- A regrade sets the step between two neighbors. Each style keeps its base measurements, so only the
  sizes beyond that step, seen from its own base, shift.
- A rework's changes are each checked against what the earlier ones left, so it can't pass through an
  impossible measurement or go over a quota. It can't drop a size with an open order, even to add it
  again.
- A rework is refused if the table's styles have over 25,000 open or approved orders in all. That
  counts unlinked approvals too, even those left with another table.
- A rename takes along every order in that size of that table, even one that a style left there when
  it moved away. None of them belongs to a size that takes the old name later.
- A style keeps the buyer and the points of measure that it was added with. Tables, styles and
  orders are never deleted.
- A move is refused if the new table lacks the style's base size or one of its points.
- A closed order whose size is mapped to null stays with its old table. It isn't judged by a size of
  the same name in the new one, and is linked again if the style moves back.
- Names have 1 to 80 printable bytes with no outer spaces, and are matched exactly, so M isn't m.
  A name can't be `.` or `..`, or have either between slashes or semicolons.
- A write with a query parameter still gets 401 with no token, and 403 from too low a role. A bare `?`
  isn't a parameter.
- A change to a table or a style that keeps conflicting with other writes makes them all wait while
  it runs. That's a few seconds at the quotas, and at most 15. So can a move's or a revision's preview.
- A rename has no limit on its orders. One that takes over 15 s, as with about 400,000 open orders in
  the size, may get 503 and change nothing until the room is quiet.
- The quotas are 100 sizes, 100 points and 500 styles for a table, 2,000 orders for a style, and 50
  approved samples for each size of a style. A move that would go over one is refused. Approvals that
  a style has left with another table don't count toward a size of the same name.

### Settled by the owner

- A size is added or dropped for its table, and so for every style that shares it. To rework one
  style alone, move it to a table of its own first. The base and the tolerances belong to each style.
- A size may be dropped while it's a style's base. That style's base becomes the next size up, or the
  next size down if there's none above.
- A move keeps the base measurements and the tolerances. The other sizes follow the new table's
  steps, so approvals can lapse.
- An approval doesn't lapse when its size is removed. The order is shown as unlinked, and is checked
  again if the size comes back.
- A sample that was mapped to null waits for the table that it was left with, even if the style later
  returns to the one that it was ordered in. Until then it's shown as approved and unlinked, and no
  list picks such orders out.
- An approval doesn't name the measurements that the buyer saw. If a technician measures again in
  between, the new figures are approved, as long as they're within tolerance.
- Two names are the same only if their bytes match. An invisible character, or an accent that's
  encoded in another way, makes a second size.
- A lapsed approval doesn't return if the specification changes back. The order stays lapsed, with no
  deviations, until the buyer approves or rejects it.
- Each style has one buyer, who sees no other buyer's styles or samples. Ids count up across all
  buyers, though, so a buyer can tell how many styles and orders exist.
- The database needn't check tolerances itself.
- A preview doesn't use up its `Idempotency-Key`. A repeat is worked out afresh, and the real request
  may use the same key. A key that a real write has used still refuses a preview, with 409
  `key_reused`.
- In a move with no size map, a sample whose size the new table lacks goes with its style, unlinked.
  It misses a later rename in the old table, and a size map on the way back links it again.
- Admins are trusted with buyers' tokens.
- The quotas stand, and canceled orders count toward them.
- Very large changes may make others wait, or get 503 and be retried. Preview a very large rework to
  keep its lists.
