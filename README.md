# Yacht Stores Under Seal

An HTTP service on Postgres for an island's clearance office. It follows the duty-free stores in
visiting yachts' sealed lockers, accrues allowances by person and day, decides how much an officer
may release, and assesses the duty at departure. SPEC.md has the brief, and NOTES.md has the rules.

## Running it

It needs Postgres 14 or later, with the btree_gist extension that comes with it, and a database whose
encoding is UTF8.

    export ADMIN_TOKEN=$(openssl rand -hex 16)
    stet run        # serves http://127.0.0.1:8080, on a development database
    stet release    # builds it in out/, to run on the Postgres that DATABASE_URL names

Set `TZ` to the island's time zone, such as `America/Antigua`, since allowances go by the local day.
`HOST` and `PORT` say where it listens, and `HOSTS` lists the names that it answers to.

## A visit from start to end

With the server running on an empty database, and the same `ADMIN_TOKEN`:

```sh
as() { curl -s "127.0.0.1:8080$2" -H "Authorization: Bearer $1" ${3:+--json "$3"}; echo; }

# The office sets up its table, and gives a captain an account.
as $ADMIN_TOKEN /categories '{"name": "wine", "base_unit": "ml",
  "terms": {"crew": 500, "guest": 750, "child": 0, "duty_per_1000": 4.00}}'
as $ADMIN_TOKEN /accounts '{"name": "Ann Reed", "role": "captain"}'
ANN=$(as $ADMIN_TOKEN /accounts/2/token '{}' | cut -d '"' -f 4)

# Her yacht arrives. She declares herself and 12 bottles.
as $ADMIN_TOKEN /visits '{"yacht": "Tern", "registration": {"country": "CYM", "number": "740112"},
  "captain_id": 2, "departs_on": "2099-01-31"}'
as $ANN /visits/1/stays '{"name": "Ann Reed", "passport": {"country": "GBR", "number": "533380006"},
  "capacity": "crew"}'
as $ANN /visits/1/declarations '{"goods": [{"category_id": 1, "count": 12, "size": 0.75, "unit": "l"}]}'
as $ANN /visits/1/statement

# An officer seals her locker, and later releases 4 bottles.
as $ADMIN_TOKEN /visits/1/sealings '{"locker": "aft", "new_seal": "S-76"}'
as $ADMIN_TOKEN /visits/1/unsealings '{"locker": "aft", "found_seal": "S-76", "new_seal": "S-77",
  "goods": [{"category_id": 1, "count": 4, "size": 75, "unit": "cl"}]}'

# An officer plans the day's round, from the yachts that are due to leave by tomorrow. Hers isn't.
as $ADMIN_TOKEN "/in-port?due_by=$(date -d tomorrow +%F)"

# She leaves the same day, so the officer puts 2 back. She has earned 500 ml of the other 1,500,
# and the preview shows that she owes 4.00. After the checks below, she's cleared at that duty.
as $ADMIN_TOKEN /visits/1/sealings '{"locker": "aft", "found_seal": "S-77", "new_seal": "S-78",
  "goods": [{"category_id": 1, "count": 2, "size": 75, "unit": "cl"}]}'
as $ADMIN_TOKEN /visits/1/clearance/preview '{
  "counted": [{"category_id": 1, "count": 10, "size": 750, "unit": "ml"}]}'
as $ADMIN_TOKEN /visits/1/clearance '{"seals": ["S-78"], "expected_duty": 4.00,
  "counted": [{"category_id": 1, "count": 10, "size": 750, "unit": "ml"}]}'
```

## Before clearing a yacht

A clearance is final, and the service takes a captain's and a supplier's word, up to the last moment.
So the officer first **previews** the clearance, and then checks:
- **Who's aboard,** against the visit's stays and the passports. Each declared person earns an
  allowance, even one who's added on the last day.
- **Any wrong delivery,** and voids it, or it's charged as missing.
- **Any unwanted transfer,** and rejects it, or voids it if it was accepted. A pending one holds up
  the clearance.
- **Each locker's seal.** The officer first reports a broken, wrong or missing one, by an inspection
  with `breach` true. The clearance then takes the numbers that were found intact.

Last, the officer **clears the yacht with the preview's `duty` as `expected_duty`.** If the total is
now anything else, the clearance gets `duty_changed` and saves nothing. The officer then starts again
from the preview, and does so too after correcting any record.

## Routes

An admin can do all that an officer can, and an officer can do for any yacht what its captain can.
A field with `?` is optional, and a day that's left out is today, except for a `last_day`.

| Route | Who | Body, or what it returns |
|-|-|-|
| `POST /accounts` | admin | `name`, `role` (supplier, captain, officer or admin) |
| `POST`, `DELETE /accounts/:id/token` | admin | Issues a bearer token in place of the last, or revokes it |
| `GET /accounts` | officer | |
| `POST /categories` | admin | `name`, `base_unit` (ml, g or piece), `terms` |
| `PUT /categories/:id/rates/:starts_on` | admin | The terms from that day on. That's a day after today, or `2000-01-01` to correct the first terms |
| `GET /categories` | any account | The office's tables |
| `GET /in-port` | any account | The yachts in port, by id |
| `GET /in-port?due_by=` | captain | Those that plan to leave on or before that day. A captain gets only their own |
| `POST /visits` | officer | `yacht`, `registration`, `captain_id`, `arrived_on?`, `departs_on` |
| `GET /visits`, `GET /visits/:id` | captain | |
| `PUT /visits/:id/arrival` | officer | `arrived_on`. It can only be put earlier, and not before the yacht last departed. No stay changes, so the officer then adds the earlier days |
| `PUT /visits/:id/departure` | captain | `departs_on`. Only an officer may put it later |
| `PUT /visits/:id/captain` | officer | `captain_id` |
| `POST`, `GET /visits/:id/stays` | captain | `name`, `passport`, `capacity` (crew, guest or child), `first_day?`, `last_day?` |
| `PUT /stays/:id/last-day` | captain | `last_day`, or null for "until the yacht leaves" |
| `DELETE /stays/:id` | captain | |
| `POST /stays/:id/transfer` | officer | `to_visit_id`, `first_day?`, `capacity?` |
| `GET /stays/:id/allowance` | captain | What one person earns of each category |
| `POST /visits/:id/declarations` | captain | `goods`, `note?` |
| `POST /visits/:id/deliveries` | supplier | `goods`, `note?` |
| `POST /visits/:id/sealings` | officer | `locker`, `found_seal?`, `breach?`, `new_seal`, `goods?` (to put back), `note?` |
| `POST /visits/:id/unsealings` | officer | `locker`, `found_seal?`, `breach?`, `new_seal?`, `goods` (empty for an inspection), `note?` |
| `POST /visits/:id/losses` | captain | `goods`, `note?`. It's pending until an officer accepts it |
| `POST /visits/:id/transfers` | captain | `to_visit_id`, `goods`, `note?`. It's pending too |
| `GET /entries?visit_id=&status=` | any account | The journal of those six, as far as the caller may see it |
| `POST /entries/:id/accept`, `/void` | officer | Accepts a pending entry, or takes back an accepted one |
| `POST /entries/:id/reject` | captain | Ends a pending entry |
| `GET /visits/:id/lockers` | captain | `lockers`, each with its `locker`, `seal` and `breaches` (entry ids), even after clearance |
| `GET /visits/:id/statement` | captain | The books, and what may be released, for a yacht in port |
| `POST /visits/:id/clearance/preview` | captain | As for a clearance, but it compares neither `seals` nor `expected_duty`, and saves nothing |
| `POST /visits/:id/clearance` | officer | `counted` (goods), `seals?`, `departs_on?`, `expected_duty?`. This is final |
| `GET /visits/:id/clearance` | captain | The report that the clearance gave |

- **Terms** give what a `crew` member, a `guest` and a `child` earn in a day, in base units, and the
  `duty_per_1000` base units, which is a litre, a kilogram or a thousand pieces.
- **A category's first terms** can be corrected until any clearance has a line for it. While an
  accepted unsealing names it, none of the three allowances can be lowered. Both refusals are
  `day_has_begun`. Later rates are left alone.
- **Goods** are lines of `category_id`, `count`, `size?` (1 by default) and `unit` (ml, cl, l, g, kg
  or piece). Every quantity in a reply is in base units.
- **A stay** that shares a day with another of that person's is refused with `already_aboard`. For an
  officer, the `error` ends by naming the earliest that's in the way, as in `in stay 7 of visit 3`.
- **A statement** has, for each category, what `should_remain` under seal, what's been `earned` up
  to today, the `allowance` up to the planned departure, and what an officer `may_release` now.
  What's `overdrawn` is `released` less `allowance`, and never below zero.
- **A yacht in port** is listed with its `id`, `yacht` and `country`. An officer and its own captain
  also get its planned `departs_on`, whether that has passed (`overdue`), whether it's `breached`, and
  whether any line of its statement is `overdrawn`. For anyone else, those four are left out.
- **A locker** should have the `new_seal` of its last accepted entry, or no seal if that has none.
  Leave `found_seal` out if none was found. Finding anything else gets `wrong_seal`, unless `breach`
  is true. A `new_seal` that any accepted entry has gets `seal_used`, whose `error` ends by naming
  the visit, as in `on visit 3`.
- **Lockers' names and seals' numbers** are compared without the case of A to Z, dots, hyphens, any
  Unicode white space, U+00AD, U+200B to U+2015, U+2060, U+2212 and U+FEFF. Other look-alikes stay
  different, such as `O` and `0`, a Latin and a Cyrillic `A`, or a full-width hyphen and a plain one.
- **A breach** ends the yacht's credit. While its statement says `breached`, it may draw only what's
  been `earned`. Duty is worked out in the same way.
- **A clearance** has the `gap`, which is `should_remain` less `counted`. What's `dutiable` is what
  was released, plus any shortfall, less what was earned, and never below zero. Accepted losses are
  already out of `should_remain`. Its `may_release` is the unused allowance that could have been
  taken free of duty.
- **Putting stores back** takes them off `released`, so they can be drawn again and aren't charged as
  released. The officer vouches that a sealing's goods are the same stores, unopened.
- **Other released bottles stay released,** even if they're in the locker, since a count can't tell
  them from undeclared ones. A surplus shows as a negative `gap`, and offsets nothing.
- Lists are paged by `limit` and `after`, which takes the last page's `next`. A refusal is
  `{"error": …}`, usually with a `code`. Send an `Idempotency-Key` header to make a retry safe.

## Limits

- `GET /healthz` doesn't check the database. It says `ok` even while other requests get 503.
- Categories' names are compared exactly, so `wine` and `Wine` are two categories, each with its own
  allowance. A category can't be renamed or removed.
- A transfer of stores needs no locker to be opened, so both yachts can keep their seals. The service
  takes the word of the officer who accepts it that the stores moved.

### Long tables

A category's rates have no limit. These times are for 200 categories and a yacht with 2,000 different
stays, on four cores that also ran Postgres. Other yachts' changes can wait for most of that time.

| Rates in each category | A preview | Releasing some of each category, or a clearance |
|-|-|-|
| 730 | 0.2 s | 2 s |
| 3,650, the most that was tried and worked | 1 s | 4 to 6 s |
| 7,300 | Not tried | The release gets 500, for want of memory |

If other yachts' changes never pause, one of those that closely follows another can take longer, which
was up to 9 s at 730 rates.

## What's proved, and what isn't

The numbers are those of the rules in NOTES.md.

**Proved,** of the calculations, for all inputs:
- What people earn is the sum, over each of their days aboard, of the rate for that day.
- An allowance runs to the planned departure, or to today if the yacht has overstayed. What's been
  earned runs to today. Neither runs past the departure of a yacht that's been cleared.
- Packs become base units with no rounding. A request's lines are each counted once, under their own
  category, and are refused only if one doesn't fit its category or a total is too large (3).
- A yacht's books never show less than nothing under seal. A release is allowed just when it fits
  both what's under seal and what's left of the allowance. After a breach, what's been earned takes
  the allowance's place. A statement's `may_release` follows the same rule (2).
- Stores can be put back just when that many are released, and that can be undone just when they're
  under seal. Neither changes the total of what's released and under seal (11).
- A locker has the seal of the last accepted entry that names it, and lists each breach reported on
  it. It passes the check for opening just when that seal is what's found, or a breach is reported,
  within the limit of 100 lockers. A clearance's seals pass just when none is missing and none is
  extra (10). Which spellings count as the same is only tested, and nothing requires that stores
  are ever sealed.
- A transfer takes from one yacht's books just what it adds to the other's, and changes neither's
  releases or losses (3).
- A category's duty is on what was released, plus any shortfall at the count, less what was earned up
  to the day of departure. An accepted loss isn't a shortfall. The duty is at that day's rate, is
  rounded down by less than a cent, and is never negative (4). A report's total is the sum of the
  duties that it's given.
- All that was released beyond what was earned is charged, whatever is counted or declared (4). But a
  shortfall is measured from the books, so stores that were never declared can hide one.
- In the list of yachts in port, `departs_on` is the planned departure, and `overdue` is true just
  when that's before today. `overdrawn` is true just when a statement from the same records would
  have an overdrawn line (12).
- When a person changes yachts, each day of their stay goes to just one of them, and the day of the
  move goes to the new one. Up to any day, the two parts earn what the whole stay would have, if
  their capacity is the same (1).

**Proved,** of particular routes:
- The list of yachts in port never works out `departs_on`, `overdue`, `breached`, `overdrawn` or who's
  due for a supplier. It works those fields out only for visits that it looked up as the caller (6).
- A clearance succeeds only if its `seals` match the lockers that were read for that visit (10).
- A clearance that's given an `expected_duty` reports just that duty, and the assessments that it
  saves add up to it (14). That it's accepted when the duty does match is only tested.
- Setting a rate saves one only for a day after today, or as the first terms. It corrects those only
  if no clearance was found to have a line for the category, and lowers an allowance only if no
  unsealing was found to name it (16). Finding them is only tested.
- Correcting an arrival changes nothing else, and never puts it later. It's saved only after the new
  day has passed the check against the yacht's last departure (16). That check itself is only tested.
- Changing a planned departure never saves a later one for a captain (8).
- Moving a person splits their stay on the day that was asked for. The earlier days stay with the
  old yacht, and the same passport joins the new one for the rest.
- Ending, extending or cancelling a stay never lets a captain change a day before today.
- The check on a new stay refuses a captain whose `first_day` is before today, or is after both today
  and the planned departure. That the route makes this check, and that a `first_day` that's left out
  is today, are only tested.

**The proofs don't show:**
- That the right rows are read or written. That includes finding a yacht's breaches, reading rates in
  order of date, finding just a captain's own visits, and giving the list of yachts in port the same
  records as a statement.
- That the caller's role or the island's day is right.
- That a route gives the calculations the right figures, and sends back their answers. That goes for
  a clearance's duty too.
- That no other route gets round a route's rule, as by letting a captain move a departure or a person.

**Checked by the database at each commit,** whichever route or program made the change:
- Nobody has two stays on one day, and a passport is saved in only one spelling (1).
- Each unsealing fits the allowance, or with a breach what's been earned, which it works out again
  from the saved stays and rates (2). It takes the writer's word for the day.
- A new seal's number is in no other accepted entry (9).
- A new sealing or unsealing found just what its locker should have, or is a breach (10). Its seals
  can't be changed afterward, and it can't be brought back once it's voided. A clearance's seals
  aren't saved, so only the server checks those.
- The books equal the accepted entries, on both yachts of a transfer, and never show less than
  nothing under seal or released (2, 3, 11).
- A clearance assesses every category in the books, and each figure of it follows from the count and
  the saved stays, rates and books (4).
- The account that's recorded as sealing, unsealing, accepting or clearing was an officer's or an admin's
  at the time, and can't be swapped for anyone else's (5).
- A clearance isn't dated before the saved day of an accepted sealing or unsealing. For an old one
  that has only a time, the server's check is only tested.
- A new or a corrected arrival isn't before a saved departure of the same registration (16), and no
  arrival is put later.
- A clearance leaves nobody aboard and nothing pending. After it, nothing can be added to, changed in
  or deleted from the visit, its stays, its entries, its books or its assessments (7).

The tests show each of those refusing a bad write, and compare the database's earnings with a day-by-day
sum, for drawn stays and rates. These checks don't stop someone who can drop them or turn off the
database's triggers.

**Only tested:**
- Who may use each route, as each of the four roles, and whose records they reach (5, 6).
- That a captain's or a supplier's replies, refusals included, depend on another yacht's records
  only as NOTES.md allows (6). Three scenes are each played with and without a difference in those
  records. How long a reply takes isn't compared.
- That valid requests are accepted, and that replies have the right figures. The whole server is
  compared with a plain day-by-day model, which has two categories, all three capacities, changing
  rates, backdating, pending entries, seals, breaches, putting back and the list of yachts in port.
- Races: an unsealing against each cut in the allowance, and a clearance against each kind of change
  to its stores or its people, and against the yacht's next visit. Also a captain against an officer,
  for the planned departure or for one person. Also two officers for one number or one seal, a
  release against a breach, putting back against a void, and a clearance against a change of seal.
  Also a correction of first terms against an unsealing or a clearance, and a correction of an arrival
  against another or a clearance. Each is tried in a dozen or two orders.
- That `due_by` and the pages list each yacht that's due just once (13), and that a page shows all of
  a sealing or a clearance that races it, or none (12).
- Which spellings are one seal or one locker (15). The server's spelling is tried on every character,
  and each check, the database's too, on each that doesn't matter. Their neighbours are tried too.
- That entries that an earlier build saved count for lockers and used numbers.
- That an officer's `already_aboard` names the right stay, and that a captain's names none (6).
- The quota of amounts, for each kind of entry, and that a preview isn't dated before an unsealing.
- The units' sizes, that the saved count is the officer's, which corrections are accepted, and retries.

The tests also send the server generated requests. One script runs the built program with the most
categories, stays and lines, 124 rates a category, 100 lockers, one account's 20,000 amounts and
another's 2,000 entries. Others fill a supplier's quota, have eight officers seal at once, page through
300 yachts, list 100 that each have the most stays and categories, release from and clear the
largest yachts within 10 s at 730 rates a category, and check that a visit's work doesn't read through
50,000 past ones. The scripts need `psql`.
