# Reviews

## 2027-01-08, at 63748be (renaming a size)

**No bug found.**

### What was tried

All of it ran against the real server and Postgres.

- About 20,000 random adds, drops, renames, reworks, new bases, revisions, moves, previews and
  decisions, on three tables and four styles. After each, every chart and order matched a separate
  model.
- About 60 odd names, such as `/`, `a//b`, `%2F`, `...`, `NULL`, `32"` and emoji. Each that was accepted
  could be renamed back, and a pair like `S/M` and `S%2FM` was never confused.
- Malformed bodies, ids and paging. Another buyer, the wrong role and a bad token. One
  `Idempotency-Key` repeated, and reused for another size, table, method and caller.
- Renames racing orders, approvals and new bases on two servers, one of which was killed 18 times. All
  2,721 orders ended in the right size with the right status, and none was doubled. Postgres logged
  some deadlocks, but no caller got a 5xx.
- The quotas, with long names in ASCII, in quotation marks and in Japanese. The slowest was a
  rework's preview, at 12 s.

### For the owner to decide

Each of these was seen, and none breaks a written rule. The first three start from S, M, L and XL with
chest steps 40, 50, 60, and a style with base M and chest 520 ± 10.

1. **A rename to a dropped size's name silently ends its approvals, and renaming back doesn't undo
   that.** This is the open question in NOTES.md. Approve an S at 480, drop S, and rename M to S. The
   reply is a plain 200, but the order has lapsed against 520. Rename S back to M, and the order is now
   an M. Adding S again doesn't get it back, and the buyer can't approve it. If the sample happens to
   fit, the buyer is instead shown an approved M that they approved as an S. One slip in a name does
   this, as does shifting the labels down after dropping the smallest. A rename has no preview or
   `may_lapse`. Should it be refused while the name has approved or lapsed orders? I'd refuse it.
2. **A sample misses a rename if its style moved away with no size map.** Approve an L at 570, and
   move the style, with no map, to a table of just S and M. Rename the first table's L to 40, and move
   the style back. The order is still an L, and is unlinked. If XL is then renamed to L, it lapses
   against 630. Had the move mapped L to null, it would be an approved, linked 40, as in the ticket's
   case 5. While the style is away, the order reads just the same in both cases. Should a move with no
   map also leave such a sample with its old table?
3. **A drop ignores `"preview": true`, and really drops the size.** `DELETE /tables/1/sizes/M` with
   that body gets 200: M is gone, the base is L, and M's approvals are unlinked. Drops aren't said to
   have a preview, but a rename refuses the same field with 400. `?preview=true` in the URL is ignored
   too, even by a rework. Should these be refused?
4. **A table with over 25,000 approvals can't be regraded.** With 25,950, a one-step regrade got 409
   `limit_reached`, as NOTES.md says. But only a rework can regrade, and an approval can't be canceled
   or rejected, so waiting doesn't help. Styles have to be moved off the table, or approvals made to
   lapse. Is that acceptable for a table that's used for years?
5. **A rename can keep a style from moving back.** Give a style 26 approvals in S and 26 in L, drop S,
   and move the style away with both mapped to null. Renaming L to S is then accepted, and moving back
   gets 409 `limit_reached`. Refusing the rename in 1 would prevent this too.
6. **A huge rename holds up the orders in that size.** With 948,000 open orders it took 30 s, and
   measuring one of them waited 29 s. Both succeeded, so I didn't see the 503 that NOTES.md warns of.
   Should a rename have a limit, as a rework does?

## 2027-01-08, at 23eed09 (a second look at the same code)

**No bug found.** The six questions above still stand.

### What was tried

All of it ran against the real server and Postgres, and went where the first review didn't.

- **A failing database.** Two servers made 535 rounds of orders, reworks, moves, revisions, renames and
  drops, through about 2,700 cut connections and three outages. Each write was retried under its key,
  and a quarter went to both servers at once. Nothing was lost or doubled, and each preview changed
  nothing and matched its real request.
- **A rework of 500 styles cut short** by a hang-up, a stop or a kill. It was whole or undone, and a
  retry on another server did it just once.
- **Races.** 24 callers at once stopped at exactly 500 styles, 2,000 orders and 50 approvals. In 300
  races of a rework against a move, approvals and a new measurement, no approval was wrongly kept or
  lapsed.
- **The largest reads.** A chart of 100 sizes and 100 points, and a page of 100 styles' samples with
  100 deviations each, took at most 0.12 s. Paging across two servers missed no order.
- **Odd input and accounts.** Repeated JSON names, fractions, huge numbers, a `preview` that isn't true
  or false, odd size maps, and points named `token`, `id` or `$1`. Replaced tokens, a new
  `ADMIN_TOKEN`, and README.md's example.

### For the owner to decide

Each of these was seen, and none is a bug by the written rules. The first two start from S, M, L and XL
with chest steps 40, 50, 60, and a style with base M and chest 520 ± 10.

7. **A revision can undo a colleague's, and lapse a good approval.** One technician revises the chest
   to 540, and a sample is approved at 540. Another, who still sees 520, widens the tolerance to 12.
   They have to send `base_mm` too, so the chest goes back to 520 and the approval lapses. The reply
   lists it, but only the buyer can restore it. Should a tolerance be revisable by itself?
8. **A move or a revision doesn't say which open orders it changes.** Order an L, at 570. Move the
   style to a table with steps 40, 90, 60, and L is 610. Neither the reply nor the order shows that the
   factory is working to an old figure. Should these give `changed_open_order_ids`, as a rework does?
9. **No route lists technicians or admins.** The only way to shut out someone who has left is to
   replace their token. That takes their id, which is shown just once, when they're added.
   Should an admin be able to list the accounts?
10. **An admin can approve in a buyer's place.** Their own approval gets 403, but they can replace the
    buyer's token, and approve with the new one. The buyer's old token stops working, and the order
    looks like any other. Is rule 7 meant to trust admins that far?
11. **Canceled orders use up a style's quota for good.** With 2,000 orders, 1,880 of them canceled, the
    next got 409 `limit_reached`. A client that orders in a loop by mistake can do that in seconds,
    and the style can never be sampled again. Should canceled orders count?
12. **If a very large rework's reply is lost, so is its list for the factory.** With 500 styles and 100
    sizes with 80-byte names, the reply was 4 MB, so a repeat got 409 `already_done`, as README.md
    says. `changed_open_order_ids` can't be fetched afterward. Is a preview beforehand enough?
13. **Large reworks of separate tables can crowd each other out.** Four tables each had 500 styles, 100
    points and about 20,000 approvals, and were changed nonstop while orders went on in a fifth. Of 43
    reworks, 6 got 503, and one measurement waited 15 s. With two such tables, or with 20 points, none
    failed. NOTES.md only warns of a 503 for a rename. Is it enough that the caller can retry?
