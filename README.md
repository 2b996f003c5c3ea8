# Size ranges

A garment specification service, as an HTTP API on Postgres. A style is measured in one base size,
and its other sizes follow from a table of steps that several styles can share. Technicians add,
drop and rename sizes, correct steps, choose a new base and move styles between tables. The service
rewrites the steps and relinks the sample orders, and buyers see which of their approvals have lapsed.

## Running it

Postgres 14 or later has to be installed. This serves http://127.0.0.1:8080 on a development database:

    export ADMIN_TOKEN=$(openssl rand -hex 16)
    stet run

`stet release` builds the program into out/. It reads `DATABASE_URL` and `ADMIN_TOKEN`, and
optionally `HOST`, `PORT` and `HOSTS`. Several copies can share one database.

With the same `ADMIN_TOKEN` in another shell, and an empty database:

```sh
api() { curl -s "127.0.0.1:8080$2" -X "$1" -H "Authorization: Bearer ${TOKEN:-$ADMIN_TOKEN}" ${3:+--json} ${3:+"$3"}; echo; }

BUYER=$(api POST /accounts '{"name": "Bo", "role": "buyer"}' | sed 's/.*"token":"\([^"]*\)".*/\1/')
api POST /tables '{"name": "Tops", "sizes": ["S", "M", "L"], "steps_mm": {"chest": [40, 50]}}'
api POST /styles '{"name": "Shirt", "buyer_id": 2, "table_id": 1, "base_size": "M",
                   "points": {"chest": {"base_mm": 520, "tolerance_mm": 10}}}'

# A sample in L, which should measure 570, is 8 mm over. Bo approves it.
api POST /orders '{"style_id": 1, "size": "L"}'
api PUT /orders/1/measurements '{"measured_mm": {"chest": 578}}'
(TOKEN=$BUYER; api POST /orders/1/approve)

# Add XS and drop M. The base becomes L, S and L are still 480 and 570, and the approval holds.
api POST /tables/1/sizes '{"name": "XS", "side": "below", "neighbor": "S", "steps_mm": {"chest": -30}}'
api DELETE /tables/1/sizes/M
api GET /styles/1

# A tighter tolerance lapses it.
api PATCH /styles/1/points '{"base_size": "L", "points": {"chest": {"tolerance_mm": 5}}}'
(TOKEN=$BUYER; api GET '/orders?status=lapsed')
```

## Routes

All lengths are whole millimeters. An admin may do all that a technician may. Where a route is for
everyone, a buyer sees only their own styles and orders.

| Route | Who | What it does |
|-|-|-|
| `POST /accounts` | admin | Adds a `buyer`, `technician` or `admin`, and shows their token once |
| `GET /accounts` | admin | Lists every account's `id`, `name` and `role` |
| `POST /accounts/:id/token` | admin | Replaces a token, other than `ADMIN_TOKEN`. That also shuts out someone who has left |
| `GET /buyers` | technician | Lists the buyers |
| `POST /tables` | technician | Adds a table. Sizes go smallest first, and each step leads to the next size up |
| `GET /tables`, `/tables/:id` | technician | Lists the tables, or shows one |
| `POST /tables/:id/sizes` | technician | Adds a size `below` or `above` a neighbor. Its steps are added to the neighbor's measurements, so they're usually negative for a size below |
| `DELETE /tables/:id/sizes/:size` | technician | Drops a size. Percent-encode its name, as in `S%2FM` |
| `PATCH /tables/:id/sizes/:size` | technician | Renames a size: `{"name": "38"}`. Its styles and all of its orders follow, even open ones. A name that one of the table's orders still has is refused. See below |
| `POST /tables/:id/rework` | technician | Adds, drops and regrades sizes in one go. See below |
| `POST /styles` | technician | Adds a style, with some or all of its table's points |
| `GET /styles?table_id=`, `/styles/:id` | everyone | Lists styles, or shows one with each size's neighbor, steps and measurements |
| `PUT /styles/:id/base` | technician | Chooses a new base: `{"size": "S"}` |
| `PATCH /styles/:id/points` | technician | Revises some points. Each gives `base_mm`, `tolerance_mm` or both, and keeps what it leaves out. `base_size` has to be the present base |
| `POST /styles/:id/move` | technician | Moves a style: `{"table_id": 2}`. Sizes are matched by name, unless a `size_map` gives every old size a new one or null: `{"S": "38", "M": "40", "L": null}`. That includes a size that the table lacks, if the style has an approved or lapsed sample in it |
| `POST /orders` | technician | Orders a sample |
| `PUT /orders/:id/measurements` | technician | Records a sample's measurement at each of its style's points |
| `POST /orders/:id/cancel` | technician | Cancels an open order |
| `POST /orders/:id/approve`, `/reject` | the style's buyer | Decides on a measured or a lapsed sample |
| `GET /orders?style_id=&status=`, `/orders/:id` | everyone | Shows orders, with the `deviations` that put each outside tolerance |
| `GET /healthz` | no token | Says whether the server is ready |

An order is open while it's `ordered` or `measured`, and then is `approved`, `lapsed`, `rejected` or
`canceled`. Adding a size, revising and moving each reply with `lapsed_order_ids`. Revising and moving
also give `changed_open_order_ids`, of which the factory must be told. Those are the style's open
orders whose size now measures differently at any point, by rising id. A move compares each size with
its counterpart, and a new name or tolerance alone isn't a change.

A list takes `limit`, and `after` with the last page's `next`. A write that's repeated with the same
`Idempotency-Key` header within a day isn't done twice, and gets its first reply. There are four
exceptions. An approval shows the order as it now is. A reply that had a token, or was over 1 MiB,
becomes 409 `already_done`. Replacing a token ignores the header, so each try makes a new one. And a
preview leaves its key unused, so a repeat is worked out afresh.

A write gets 400, and changes nothing, if it has any query parameter, or a field that it doesn't take.
One that takes no body accepts none, or `{}`. So a preview that a route doesn't offer is refused.

A refusal looks like
`{"error": "L: has an open sample order", "code": "open_order", "field": "L"}`, and src/errors.stet
has the rules' codes. NOTES.md has the quotas, and the choices that SPEC.md left open.

### Freeing a name

A rename gets 409 `name_in_use` if the table lacks the new name, but one of its orders still has it.
Any order counts, whatever its status, even one that a style left behind when it moved away.

To free the name, add the size, rename it, as to `old S`, and drop it. Its orders then have that other
name. Adding the size checks its approvals again, so give it the steps that it had.

### Reworks and previews

A rework has 1 to 20 changes, which apply in order:

```json
{"changes": [{"drop": {"size": "M"}},
             {"regrade": {"from": "S", "to": "L", "steps_mm": {"chest": 80}}},
             {"add": {"name": "XL", "side": "above", "neighbor": "L", "steps_mm": {"chest": 60}}}],
 "preview": false, "may_lapse": [1]}
```

The first change that's refused refuses them all, with a `field` such as `changes[1].L`. Approvals
are judged once, by the end result. If one would lapse that isn't in `may_lapse`, the rework gets 409
`would_lapse`, with the lowest such id as its `field`. Otherwise the reply is the table, with four
more lists, each by rising id:

| List | What's in it |
|-|-|
| `changed_styles` | The `id`, final `base_size` and `changed_sizes` of each style that has another base or a changed size. A size is changed if it's there before and after, and measures differently for that style |
| `lapsed_order_ids` | The approvals that lapse |
| `unlinked_order_ids` | The approved orders that were linked and no longer are |
| `changed_open_order_ids` | The open orders in a changed size of their style, of which the factory must be told |

With `"preview": true`, a rework, a revision or a move changes nothing, and gives the reply or refusal
that it otherwise would. A rework's preview ignores `may_lapse`, so its `lapsed_order_ids` is the list
to send there.

## What's proved, and what's tested

A sample is unlinked, and shown with `"is_linked": false`, while its size isn't one of its style's.
In all that follows, such a sample counts as within tolerance, so it stays approved whatever happens
to the specification.

### Proved of the rules

These hold in src/rules/, for every table, style and sample:

- The base size measures what was entered, and each size differs from the next by the table's step.
- A size chart has a row for each size, in order, with those measurements and the steps from its
  neighbor. An order's deviations are the points that are outside tolerance, with their figures.
- Any of a table's sizes can become a style's base, and no measurement or tolerance changes.
- Dropping a size changes no tolerance and no remaining measurement, even in a style that was based
  on it.
- A new size lies the given steps from its neighbor, and changes no other measurement. It's accepted
  if and only if its name is free, its neighbor exists, it has steps for just the table's points,
  and every style would measure 1 to 10,000 mm in it.
- A rename changes no step, tolerance or measurement. The size keeps its place, a style that's based
  on it stays so, and its samples fit or don't fit as they did before. A new name is accepted if and
  only if the size exists and none of the table's sizes has that name.
- A regrade sets the given steps. For each style, the sizes beyond that step from its base shift by
  the difference, and nothing else moves. It's accepted if and only if its sizes are neighbors, its
  points are the table's, and every style would measure 1 to 10,000 mm in every size.
- A style's `changed_sizes` are just those that it has before and after, and that measure
  differently, in the table's final order.
- A revision sets the base measurements and tolerances that it gives, and no other. It's accepted if
  and only if it names the present base and the style's own points, and every size would measure 1 to
  10,000 mm.
- A move keeps the base measurements under the base's counterpart, and keeps the tolerances. It
  rechecks every sample, and leaves each open order open, in its size's counterpart. It's accepted
  if and only if the table is another one, any `size_map` is valid, the style can be made in all the
  new sizes, and the base and every open order have a counterpart there.
- The sizes that a move counts as changed are just those whose counterparts measure differently.
- A move leaves an approved or lapsed sample with the old table only if its size is mapped to null.
- When a sample is rechecked, its approval lapses if and only if it's outside tolerance.
- A sample that awaits a decision, and whose size is still its style's, can be approved if and only
  if it's within tolerance.

"Accepted" there is by the rule. A route may still refuse for a quota, a name or the caller's role.
Which statuses count as open, or as awaiting a decision, is only tested.

### Proved of every route

A saved table or style can be changed only through src/saving.stet, and an order only through that
or `orders.update`. The compiler holds any new route to that too, by the lists in src/main.stet. This
is proved of those changes:

- Adding a size, dropping one or choosing a base changes no tolerance, and no measurement of a size
  that stays, in any style.
- A rename changes no step, tolerance or measurement. The size's own orders are renamed with it, and
  no approval lapses. It's refused if an order is found under the new name.
- A rework changes no tolerance, and moves no measurement but in a size that it drops or at a point
  that it regrades. It never drops a size that has an open order, even midway, and it lapses no
  approval that isn't in `may_lapse`.
- A revision saves the figures that it gives, and every other as it was just loaded.
- Each approval that a change could put outside tolerance is rechecked against the new
  specification, and lapses if and only if it's outside. That's done for all of a table's styles after
  a rework, and when a size is added under a dropped one's name. A rename rechecks none, and relies on
  finding any order that has the new name, which is only tested.
- No sample is saved as approved while it's outside tolerance. An approval can only end by lapsing,
  and its measurements can't change.
- Only a rename or a move changes a sample's size, and only a move changes its table. A move saves
  the style and its samples just as the rules above say.
- A preview of a rework, a revision or a move always tells the database to undo its changes. A
  rework's preview makes none, and finds the approvals that would lapse as the real one does.

These proofs stop at the SQL. So it's only tested that the right styles and orders are found and
saved, and that adding a table, a style or an order changes nothing else. They also rely on Postgres
to run changes as if one at a time, and whole or not at all. The database doesn't check tolerances
itself, so another program that writes to it could break these rules.

### Checked as it runs

The database checks at each commit that every open order's size, and every style's base, is in the
style's table. That's what finally stops the drop of a size that has an open order.

### Only tested

- **The SQL, and the way from a request to a rule and back to JSON.** Long random runs compare the
  server with a plain model, on two styles, two points and every kind of change.
- **The rest of a rework.** That's making each of its changes in order, naming the one that's refused,
  and listing the changed styles and the unlinked and changed open orders. The same runs check those,
  and that each preview gets the reply of the real request that follows it.
- **Listing the open orders in the sizes that a revision or a move has changed.** The same runs check
  that no step of any kind changes an open order's measurements without listing it, or lists another.
- **That a rename takes along just its size's orders, with their status and measurements.** One SQL
  statement does that. The same runs check it, that a name in use is refused, and that renaming a
  size straight back, or to its own name, leaves everything as it was.
- **That a write refuses a preview which it doesn't offer.** Every write that the server lists is asked
  for one, in its query and in its body, and every saved row is compared.
- **Races, crashes and retries.** They're simulated, and two real copies of the server race orders
  against drops and renames, and approvals against revisions, moves, regrades, renames and sizes that
  come back.
- **Who may do what.** Every route is called as every kind of caller. Another test finds that
  nothing a buyer is sent depends on a second buyer's revisions or decisions.
- **The quotas,** with the largest reworks that they allow, while other samples are being measured.
  slow/largest_rename.py renames a size with nearly a million orders, in a quiet room.
