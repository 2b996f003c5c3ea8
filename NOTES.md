# Notes

## Open questions about the spec

None.

## Rules that must always hold

1. Choosing a new base, adding a size or dropping one leaves each measurement of the sizes that stay
   identical to the millimeter, in every style.
2. A size with an open sample order is never removed, whether by a drop, a rework or a move. A rework
   can't drop it even to add it again.
3. An approval lapses only when the measured sample falls outside the new tolerance, and no sample is
   shown as approved while it's outside.
4. Only technicians change a specification, and only a style's own buyer decides on its samples.
5. A rework happens whole or not at all, and lapses no approval that isn't in its `may_lapse`. It moves
   no remaining measurement, except by a regrade, or in a size that it drops and adds again.
6. A request that asks for a preview never changes anything. Where a preview is offered, it tells
   exactly what the real request would do at that moment.
7. A rename changes only a name. Every order in the size follows it, no measurement, step, tolerance
   or status changes, and renaming straight back leaves everything as it was.
8. A revision changes no base measurement or tolerance that it doesn't give.

## Other rules

### Tables and styles

- Every size of every style has to measure 1 to 10,000 mm at each point. A step may
  be zero or negative, and a step or a tolerance that's sent is at most 10,000 mm long.
- A size is added or dropped for its table, and so for every style that shares it. To change one style
  alone, move it to a table of its own first.
- A style whose base is dropped takes the next size up, or the next size down if there's none above.
  A table's last size can't be dropped.
- A rework's changes are each checked against what the earlier ones left, so it can't pass through an
  impossible measurement or go over a quota.
- A move is refused if the new table lacks the style's base size or one of its points.
- A table keeps the points of measure that it was added with, and a style keeps its points and its
  buyer. Tables, styles and orders are never deleted.

### Samples

- A lapsed sample that fits again shows no deviations.
- A buyer can't withdraw an approval, and a closed order can't be measured again.
- An approval doesn't name the measurements that the buyer saw. If a technician measures again in
  between, the new figures are approved, as long as they're within tolerance.
- A closed order whose size a move maps to null stays with its old table, and follows a rename there.
  It keeps its status, and no size of the same name elsewhere judges it. It's unlinked until the style
  returns to that very table, and no list picks such orders out.
- In a move with no size map, a sample whose size the new table lacks goes with its style, unlinked.
  It misses a later rename in the old table, and a size map on the way back links it again.
- A size that takes a renamed size's old name gets none of its orders.

### Requests

- Names have 1 to 80 printable bytes with no outer spaces, and can't be `.` or `..`, or have either
  between slashes or semicolons. Two names are the same only if their bytes match. So M isn't m, and
  an invisible character, or an accent that's encoded in another way, makes a second size.
- If several measurements would be impossible, a refusal names the smallest size that has one. A
  regrade's names the first point that has one.
- Adding a size lists the lapsed orders style by style, and not by id.
- A null figure in a revision gets 400.
- A write with no token gets 401, and one from too low a role gets 403, even if it has a query
  parameter. A bare `?` isn't a parameter.
- A real request may use its preview's `Idempotency-Key`. A key that a real write has used refuses a
  preview, with 409 `key_reused`.
- Ids count up across all buyers, so a buyer can tell how many styles and orders exist.
- Admins are trusted with buyers' tokens.

### Limits

- The quotas are 100 sizes, 100 points and 500 styles for a table, 2,000 orders for a style, counting
  canceled ones, and 50 approved samples for each size of a style. A move that would go over one is
  refused. Approvals that a style has left with another table don't count toward a size of the same
  name.
- A rework is refused if the table's styles have over 25,000 open or approved orders in all. That
  counts unlinked approvals too, even those left with another table.
- A change to a table or a style that keeps conflicting with other writes makes them all wait while
  it runs, and so can a move's or a revision's preview. That's a few seconds at the quotas, and at
  most 15.
- A very large change may get 503 and change nothing, and can then be retried. A rename has no limit on
  its orders, so one that takes over 15 s, as with about 400,000 open orders in the size, may have to
  wait until the room is quiet.
- A very large rework's reply is too long to be repeated, so preview it to keep its lists.
