# Size ranges

This service keeps the size specifications of a garment sampling room, and the samples that are
ordered against them. Technicians can change a range of sizes without disturbing the sizes that they
didn't mean to change, and buyers can see which of their approved samples no longer fit. It's an HTTP
API that keeps its data in Postgres.

## The words it uses

All lengths are whole millimeters.

- A **style** is one garment. It's measured at a few **points**, such as the chest and the sleeve.
- A style's **base size** is the one size whose measurements are entered. The others are worked out.
- A **step** is how much a point grows from one size to the next. If M's chest is 520 and the step
  from M to L is 50, then L's chest is 570. A **table** holds a range of sizes and their steps, and
  several styles can share one.
- A point's **tolerance** is how far a sample may be from the specified measurement, either way. With
  a tolerance of 10, that L may measure 560 to 580.
- An **order** asks the factory for a sample of one style in one size. It's **open** until the style's
  buyer approves or rejects the measured sample, or a technician cancels it.
- An approval **lapses** when the specification changes so that the sample is outside tolerance. It
  stays lapsed until the buyer decides again, even if the specification changes back.
- A sample is **unlinked** while its size isn't one of its style's, as after that size is dropped.
  Nothing judges it then, so its approval stands. It's checked again if the size comes back.
- A **rework** makes several changes to a table in one request. Each adds a size, drops one, or
  **regrades**, which is to correct a step.
- A **revision** changes one style's base measurements or tolerances. A **move** puts a style on another
  table, whose steps it then follows. Either can lapse an approval.

## Running it

You need Stet, and Postgres 14 or later. This serves http://127.0.0.1:8080 on a development database:

```sh
export ADMIN_TOKEN=only-for-trying-it-out
stet run
```

For real use, `stet release` builds the program into out/. It reads `DATABASE_URL` and `ADMIN_TOKEN`,
which should be a secret of at least 16 bytes, and optionally `HOST`, `PORT` and `HOSTS`. Several
copies can share one database.

## An example

Run these in a second shell, while the database is still empty. The first part adds a buyer, a table
and a shirt whose chest measures 480, 520 and 570. It then orders two samples in L. The first comes in
at 578, and the buyer approves it. The second is still at the factory.

```sh
TOKEN=only-for-trying-it-out
api() { curl -s -w '\n' -X "$1" "127.0.0.1:8080$2" -H "Authorization: Bearer $TOKEN" \
          -H 'Content-Type: application/json' -d "${3:-}"; }

BUYER=$(api POST /accounts '{"name": "Bo", "role": "buyer"}' | sed 's/.*"token":"\([^"]*\)".*/\1/')
api POST /tables '{"name": "Tops", "sizes": ["S", "M", "L"], "steps_mm": {"chest": [40, 50]}}'
api POST /styles '{"name": "Shirt", "buyer_id": 2, "table_id": 1, "base_size": "M",
                   "points": {"chest": {"base_mm": 520, "tolerance_mm": 10}}}'
api POST /orders '{"style_id": 1, "size": "L"}'
api POST /orders '{"style_id": 1, "size": "L"}'
api PUT /orders/1/measurements '{"measured_mm": {"chest": 578}}'
(TOKEN=$BUYER; api POST /orders/1/approve)
```

The last reply has `"status":"approved"`. Now preview a rework that shortens the step from M to L to
45, and adds an XL:

```sh
CHANGES='[{"regrade": {"from": "M", "to": "L", "steps_mm": {"chest": 45}}},
          {"add": {"name": "XL", "side": "above", "neighbor": "L", "steps_mm": {"chest": 60}}}]'
api POST /tables/1/rework '{"changes": '"$CHANGES"', "preview": true}'
```

You should see this, on one line:

```json
{"id":1,"name":"Tops","sizes":["S","M","L","XL"],"steps_mm":{"chest":[40,45,60]},
 "changed_styles":[{"id":1,"base_size":"M","changed_sizes":["L"]}],
 "lapsed_order_ids":[1],"unlinked_order_ids":[],"changed_open_order_ids":[2]}
```

Nothing has changed yet. The reply says that only L would measure differently. At 565, it would be 13
from the approved sample, so order 1 would lapse, and the factory would have to be told about order 2.
To make the rework, send the same changes and name the approval that may lapse:

```sh
api POST /tables/1/rework '{"changes": '"$CHANGES"', "may_lapse": [1]}'
(TOKEN=$BUYER; api GET '/orders?status=lapsed')
```

The rework's reply is the same as the preview's. The buyer is then shown order 1, and why it lapsed:

```json
{"items":[{"id":1,"style_id":1,"size":"L","is_linked":true,"status":"lapsed","measured_mm":{"chest":578},
 "deviations":[{"point":"chest","measured_mm":578,"specified_mm":565,"tolerance_mm":10}]}]}
```

## Routes

An admin may do all that a technician may. Where a route is for everyone, a buyer sees only their own
styles and orders.

| Route | Who | What it does |
|-|-|-|
| `POST /accounts` | admin | Adds a `buyer`, `technician` or `admin`, and shows their token once |
| `GET /accounts` | admin | Lists every account's `id`, `name` and `role` |
| `POST /accounts/:id/token` | admin | Replaces a token, other than `ADMIN_TOKEN`. That also shuts out someone who has left |
| `GET /buyers` | technician | Lists the buyers |
| `POST /tables` | technician | Adds a table. Sizes go smallest first, and each step leads to the next size up |
| `GET /tables`, `/tables/:id` | technician | Lists the tables, or shows one |
| `POST /tables/:id/sizes` | technician | Adds a size `below` or `above` a neighbor. Its steps are added to the neighbor's measurements, so they're usually negative for a size below |
| `DELETE /tables/:id/sizes/:size` | technician | Drops a size. Percent-encode its name, as in `S%2FM` |
| `PATCH /tables/:id/sizes/:size` | technician | Renames a size: `{"name": "38"}`. Its styles and all of its orders follow, even open ones. A name that one of the table's orders still has is refused. See below |
| `POST /tables/:id/rework` | technician | Adds, drops and regrades sizes in one go. See below |
| `POST /styles` | technician | Adds a style, with some or all of its table's points |
| `GET /styles?table_id=`, `/styles/:id` | everyone | Lists styles, or shows one with each size's neighbor, steps and measurements |
| `PUT /styles/:id/base` | technician | Chooses a new base: `{"size": "S"}` |
| `PATCH /styles/:id/points` | technician | Revises some points. Each gives `base_mm`, `tolerance_mm` or both, and keeps what it leaves out. `base_size` has to be the present base |
| `POST /styles/:id/move` | technician | Moves a style: `{"table_id": 2}`. Sizes are matched by name, unless a `size_map` gives every old size a new one or null: `{"S": "38", "M": "40", "L": null}`. That includes a size that the table lacks, if the style has an approved or lapsed sample in it |
| `POST /orders` | technician | Orders a sample |
| `PUT /orders/:id/measurements` | technician | Records a sample's measurement at each of its style's points |
| `POST /orders/:id/cancel` | technician | Cancels an open order |
| `POST /orders/:id/approve`, `/reject` | the style's buyer | Decides on a measured or a lapsed sample |
| `GET /orders?style_id=&status=`, `/orders/:id` | everyone | Shows orders, with whether each `is_linked`, and the `deviations` that put it outside tolerance |
| `GET /healthz` | no token | Says whether the server is ready |

An open order's status is `ordered` or `measured`, and any other's is `approved`, `lapsed`, `rejected`
or `canceled`. Adding a size, revising and moving each reply with `lapsed_order_ids`. Revising and
moving also give `changed_open_order_ids`, of which the factory must be told. Those are the style's
open orders whose size now measures differently at any point, by rising id. A move compares each size
with its counterpart in the new table, and a new name or tolerance alone isn't a change.

A list takes `limit`, and `after` with the last page's `next`. A write that's repeated with the same
`Idempotency-Key` header within a day isn't done twice, and gets its first reply. There are four
exceptions. An approval shows the order as it now is. A reply that had a token, or was over 1 MiB,
becomes 409 `already_done`. Replacing a token ignores the header, so each try makes a new one. And a
preview leaves its key unused, so a repeat is worked out afresh.

A write gets 400, and changes nothing, if it has any query parameter, or a field that it doesn't take.
One that takes no body accepts none, or `{}`. So a preview that a route doesn't offer is refused.

A refusal looks like
`{"error": "L: has an open sample order", "code": "open_order", "field": "L"}`, and src/errors.stet
has the rules' codes. NOTES.md has the quotas, and the choices that SPEC.md left open.

### Freeing a name

A rename gets 409 `name_in_use` if the table lacks the new name, but one of its orders still has it.
Any order counts, whatever its status, even one that a style left behind when it moved away.

To free the name, add the size, rename it, as to `old S`, and drop it. Its orders then have that other
name. Adding the size checks its approvals again, so give it the steps that it had.

### Reworks and previews

A rework has 1 to 20 changes, which apply in order. Each is an `add` or a `regrade`, as in the example,
or a drop, such as `{"drop": {"size": "M"}}`.

The first change that's refused refuses them all, with a `field` such as `changes[1].L`. Approvals
are judged once, by the end result. If one would lapse that isn't in `may_lapse`, the rework gets 409
`would_lapse`, with the lowest such id as its `field`. Otherwise the reply is the table, with four
more lists, each by rising id:

| List | What's in it |
|-|-|
| `changed_styles` | The `id`, final `base_size` and `changed_sizes` of each style that has another base or a changed size. A size is changed if it's there before and after, and measures differently for that style |
| `lapsed_order_ids` | The approvals that lapse |
| `unlinked_order_ids` | The approved orders that were linked and no longer are |
| `changed_open_order_ids` | The open orders in a changed size of their style, of which the factory must be told |

With `"preview": true`, a rework, a revision or a move changes nothing, and gives the reply or refusal
that it otherwise would. A rework's preview ignores `may_lapse`, so its `lapsed_order_ids` is the list
to send there.

## What's proved, and what's only tested

`stet prove` checks the proofs, and `stet test --scripts` runs the tests. These are proved for every
table, style and sample:

- The base size measures what was entered, and each size differs from the next by the table's step.
  Size charts and deviations have those figures.
- Choosing a base, or adding, dropping or renaming a size, changes no tolerance, and no measurement of
  a size that stays. A new size lies the given steps from its neighbor.
- A regrade shifts only the sizes beyond its step, seen from each style's base. A rework moves no other
  measurement, except in a size that it drops, and lapses no approval that isn't in `may_lapse`.
- A revision sets just the figures that it gives. A move keeps the base measurements and tolerances.
- A new size, a regrade, a revision or a move is refused if it would give a style a measurement outside
  1 to 10,000 mm. Any other that fits the table, the style and its orders is accepted, quotas aside.
- No drop, rework or move takes away the size of an open order.
- No linked sample is saved as approved while it's outside tolerance. Each approval that a change
  could put outside is rechecked, and lapses if and only if it's outside. It can end in no other way.
- The sizes that count as changed are just those that measure differently.
- A preview always tells the database to undo its changes.

The compiler also refuses any route that changes a saved table, style or order in some other way.

The proofs stop at the SQL. They assume that each statement finds and saves the right rows, and that
Postgres runs requests as if one at a time, and whole or not at all. The database itself keeps each
open order's size and each style's base in the style's table. It doesn't check tolerances, so another
program that writes to it could break these rules.

The rest is only tested:

- Long random runs compare the server with a plain model. They cover the SQL, the way from a request to
  its rule and back, which statuses are open or await a decision, the order of a rework's changes, the
  lists of styles and orders in replies, and that a preview gets the real request's reply. They also
  cover finding a size's orders for a rename, which relies on that and rechecks no approval.
- Every route is called as every kind of caller, and every write is asked for a preview in many ways.
- Races, crashes and retries are simulated, and two real copies of the server race each other.
- test/largest.py fills the quotas, and sends the largest requests that they allow.
  slow/largest_rename.py, which is run by hand, renames a size with nearly a million orders.
