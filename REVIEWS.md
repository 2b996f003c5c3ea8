# Reviews

## 2027-01-08, at 63748be (renaming a size)

**No bug found.**

### What was tried

All of it ran against the real server and Postgres.

- About 20,000 random adds, drops, renames, reworks, new bases, revisions, moves, previews and
  decisions, on three tables and four styles. After each, every chart and order matched a separate
  model.
- About 60 odd names, such as `/`, `a//b`, `%2F`, `...`, `NULL`, `32"` and emoji. Each that was accepted
  could be renamed back, and a pair like `S/M` and `S%2FM` was never confused.
- Malformed bodies, ids and paging. Another buyer, the wrong role and a bad token. One
  `Idempotency-Key` repeated, and reused for another size, table, method and caller.
- Renames racing orders, approvals and new bases on two servers, one of which was killed 18 times. All
  2,721 orders ended in the right size with the right status, and none was doubled. Postgres logged
  some deadlocks, but no caller got a 5xx.
- The quotas, with long names in ASCII, in quotation marks and in Japanese. The slowest was a
  rework's preview, at 12 s.

### For the owner to decide

Each of these was seen, and none breaks a written rule. The first three start from S, M, L and XL with
chest steps 40, 50, 60, and a style with base M and chest 520 ± 10.

1. **A rename to a dropped size's name silently ends its approvals, and renaming back doesn't undo
   that.** This is the open question in NOTES.md. Approve an S at 480, drop S, and rename M to S. The
   reply is a plain 200, but the order has lapsed against 520. Rename S back to M, and the order is now
   an M. Adding S again doesn't get it back, and the buyer can't approve it. If the sample happens to
   fit, the buyer is instead shown an approved M that they approved as an S. One slip in a name does
   this, as does shifting the labels down after dropping the smallest. A rename has no preview or
   `may_lapse`. Should it be refused while the name has approved or lapsed orders? I'd refuse it.
2. **A sample misses a rename if its style moved away with no size map.** Approve an L at 570, and
   move the style, with no map, to a table of just S and M. Rename the first table's L to 40, and move
   the style back. The order is still an L, and is unlinked. If XL is then renamed to L, it lapses
   against 630. Had the move mapped L to null, it would be an approved, linked 40, as in the ticket's
   case 5. While the style is away, the order reads just the same in both cases. Should a move with no
   map also leave such a sample with its old table?
3. **A drop ignores `"preview": true`, and really drops the size.** `DELETE /tables/1/sizes/M` with
   that body gets 200: M is gone, the base is L, and M's approvals are unlinked. Drops aren't said to
   have a preview, but a rename refuses the same field with 400. `?preview=true` in the URL is ignored
   too, even by a rework. Should these be refused?
4. **A table with over 25,000 approvals can't be regraded.** With 25,950, a one-step regrade got 409
   `limit_reached`, as NOTES.md says. But only a rework can regrade, and an approval can't be canceled
   or rejected, so waiting doesn't help. Styles have to be moved off the table, or approvals made to
   lapse. Is that acceptable for a table that's used for years?
5. **A rename can keep a style from moving back.** Give a style 26 approvals in S and 26 in L, drop S,
   and move the style away with both mapped to null. Renaming L to S is then accepted, and moving back
   gets 409 `limit_reached`. Refusing the rename in 1 would prevent this too.
6. **A huge rename holds up the orders in that size.** With 948,000 open orders it took 30 s, and
   measuring one of them waited 29 s. Both succeeded, so I didn't see the 503 that NOTES.md warns of.
   Should a rename have a limit, as a rework does?
