# Yacht Stores Under Seal

An island's clearance office lets visiting yachts keep untaxed drinks and provisions in sealed lockers.
Each person aboard earns a daily allowance of them to use in port. This service follows those stores,
tells an officer how much may be released, and works out the duty that a yacht owes when it leaves.
It's an HTTP service, and keeps its data in Postgres. SPEC.md has the owner's brief, and NOTES.md has
the rules.

## The words that it uses

Each account has one of four roles:
- A **captain** declares the stores and the people on their own yacht.
- A **supplier** records duty-free deliveries to any yacht in port.
- An **officer** records arrivals, seals and opens lockers, and clears yachts to leave. An officer can
  also do for any yacht what its captain can.
- An **admin** is an officer who also manages the accounts and the office's tables.

The service keeps these records:
- A **category** is a kind of goods, such as wine. Its **terms** say what a person earns of it in a
  day, and what its duty is. A **rate** is the terms from a given day on. The categories and their
  rates are the office's **tables**.
- A **visit** is one yacht's time in port. It begins with an arrival and a planned day of departure.
  It ends with a **clearance**, when an officer counts the stores and the duty is assessed.
- A **stay** is the run of days that one person spends on one yacht, as crew, a guest or a child.
- An **entry** records one thing that happened to a yacht's stores. It's a captain's declaration, a
  supplier's delivery, a sealing or an unsealing of a locker, a loss, or a transfer to another yacht.
  A loss or a transfer is **pending** until an officer accepts it, and the others are accepted at once.
- A yacht's **books** are the totals of its accepted entries, for each category.

A yacht's **allowance** is what its people will have earned by its planned departure, or by today if
it has overstayed. It may draw all of that in advance. If it then leaves early or loses crew, it owes
duty on what it drew and didn't earn.

## Running it

It needs Postgres 14 or later, with the btree_gist extension that comes with it, and a database whose
encoding is UTF8.

    export ADMIN_TOKEN=$(openssl rand -hex 16)
    stet run        # serves http://127.0.0.1:8080, on a development database
    stet release    # builds it in out/, to run on the Postgres that DATABASE_URL names

Set `TZ` to the island's time zone, such as `America/Antigua`, since allowances go by the local day.
`HOST` and `PORT` say where it listens, and `HOSTS` lists the names that it answers to.

To check a change, run `stet prove --thorough`, and then `stet test --thorough --scripts`. The scripts
in test/ need Python and `psql`.

## A visit from start to end

Start the server on an empty database. Then run this in a shell that has `curl`, `jq`, and the same
`ADMIN_TOKEN` and `TZ`. Each comment that begins with `#>` shows what's printed.

```sh
# `as TOKEN PATH` gets a path, and `as TOKEN PATH BODY` posts to it. `day N` is N days from today.
as() {
  curl -s "http://127.0.0.1:8080$2" -H "Authorization: Bearer $1" \
    -H "Content-Type: application/json" ${3:+-d} ${3:+"$3"}
}
day() { jq -rn --argjson n "$1" 'now + $n * 86400 | strflocaltime("%Y-%m-%d")'; }

# The admin adds wine, at 500 ml a day for crew and a duty of 4.25 a litre, and a captain's account.
as "$ADMIN_TOKEN" /categories '{"name": "wine", "base_unit": "ml",
  "terms": {"crew": 500, "guest": 750, "child": 0, "duty_per_1000": 4.25}}' | jq -c '{id}'
#> {"id":1}
as "$ADMIN_TOKEN" /accounts '{"name": "Ann Reed", "role": "captain"}' | jq -c '{id}'
#> {"id":2}
ANN=$(as "$ADMIN_TOKEN" /accounts/2/token '{}' | jq -r .token)

# Her yacht arrives for ten days. The admin does the officer's work from here on.
as "$ADMIN_TOKEN" /visits '{"yacht": "Tern", "registration": {"country": "CYM", "number": "740112"},
  "captain_id": 2, "departs_on": "'$(day 9)'"}' | jq -c '{id}'
#> {"id":1}

# She declares herself and 12 bottles. She has earned one day's wine, and may draw ten days' worth.
as "$ANN" /visits/1/stays '{"name": "Ann Reed", "passport": {"country": "GBR", "number": "533380006"},
  "capacity": "crew"}' > /dev/null
as "$ANN" /visits/1/declarations '{
  "goods": [{"category_id": 1, "count": 12, "size": 0.75, "unit": "l"}]}' > /dev/null
as "$ANN" /visits/1/statement | jq -c '.lines[0] | {should_remain, earned, may_release}'
#> {"should_remain":9000,"earned":500,"may_release":5000}

# The officer seals her locker. Later they open it, release 4 bottles and put on a new seal.
as "$ADMIN_TOKEN" /visits/1/sealings '{"locker": "aft", "new_seal": "S-76"}' > /dev/null
as "$ADMIN_TOKEN" /visits/1/unsealings '{"locker": "aft", "found_seal": "S-76", "new_seal": "S-77",
  "goods": [{"category_id": 1, "count": 4, "size": 75, "unit": "cl"}]}' | jq -c .amounts
#> [{"category_id":1,"quantity":3000}]

# The officer lists the yachts that are due to leave within a fortnight.
as "$ADMIN_TOKEN" "/in-port?due_by=$(day 14)" | jq -c '.items[] | {yacht, overdue, overdrawn}'
#> {"yacht":"Tern","overdue":false,"overdrawn":false}

# She decides to leave today, so the officer puts 2 unopened bottles back, and counts 10.
as "$ADMIN_TOKEN" /visits/1/sealings '{"locker": "aft", "found_seal": "S-77", "new_seal": "S-78",
  "goods": [{"category_id": 1, "count": 2, "size": 75, "unit": "cl"}]}' > /dev/null
COUNTED='"counted": [{"category_id": 1, "count": 10, "size": 750, "unit": "ml"}]'

# She has used 1,500 ml and earned 500, so the preview shows duty on a litre.
as "$ADMIN_TOKEN" /visits/1/clearance/preview "{$COUNTED}" | jq -c '.lines[0] | {gap, dutiable, duty}'
#> {"gap":0,"dutiable":1000,"duty":4.25}

# After the checks in "Clearing a yacht", below, the officer clears her at that duty.
as "$ADMIN_TOKEN" /visits/1/clearance '{'"$COUNTED"', "seals": ["S-78"], "expected_duty": 4.25}' |
  jq -c '{duty}'
#> {"duty":4.25}
```

## An officer's work

### Releasing stores

Read the yacht's statement first. It has these figures for each category:

| Figure | What it is |
|-|-|
| `should_remain` | What should be under seal |
| `earned` | What the yacht's people have earned up to today |
| `allowance` | What they will have earned by the planned departure |
| `may_release` | What an officer may release now |
| `overdrawn` | How far what's been `released` is above the `allowance`, or zero |

Then record an unsealing. Give the seal that you found as `found_seal`, or leave that out if there was
none, and give the one that you put on as `new_seal`. An unsealing with no goods is an **inspection**.

A locker should have the `new_seal` of its last accepted entry, or no seal if that entry has none. If
you find anything else, the entry gets `wrong_seal`, unless you report a **breach** by setting `breach`
to true. While a yacht's statement says `breached`, it may draw only what it has `earned`. Its duty is
worked out in the same way.

To put released stores back, record a sealing that has them as its goods. You vouch that they're the
same stores, unopened. They can then be drawn again, and aren't charged as released.

### Planning the day's round

`GET /in-port?due_by=` lists the yachts that plan to leave on or before a day. For each, it gives the
planned `departs_on`, whether that has passed (`overdue`), whether the yacht is `breached`, and whether
any line of its statement is `overdrawn`.

### Clearing a yacht

A clearance is final, and the service takes a captain's and a supplier's word up to the last moment.
So first count the stores and **preview** the clearance. Then do these checks:
- Compare who's aboard with the visit's stays and the passports. Each declared person earns an
  allowance, even one who's added on the last day.
- Void any wrong delivery. It counts without the captain's consent, and would be charged as missing.
- Reject any unwanted transfer, or void it if it was accepted. A pending one holds up the clearance.
- Look at each locker's seal. Report a broken, wrong or missing one by an inspection with `breach`
  true. The clearance then takes the numbers that were found intact, as its `seals`.

Last, **clear the yacht with the preview's `duty` as `expected_duty`.** If the total is now anything
else, the clearance gets `duty_changed` and saves nothing. Start again from the preview, and do so too
after correcting any record.

The report has these figures for each category:

| Figure | What it is |
|-|-|
| `gap` | `should_remain` less what was `counted`. Accepted losses are already out of `should_remain` |
| `dutiable` | What was released, plus any shortfall, less what was earned. It's never below zero |
| `duty` | The duty on that, at the rate of the day of departure |
| `may_release` | The unused allowance that could have been taken free of duty |

### Correcting a mistake

- To take back a wrong entry, **void** it, and then record the right one.
- An arrival can be moved earlier, but not to before the yacht last departed. That changes no stay, so
  add the people's earlier days afterward.
- An admin can correct a category's first terms until any clearance has a line for it. While an
  accepted unsealing names it, none of its three allowances can be lowered. Both refusals are
  `day_has_begun`. A correction doesn't change later rates.

## Routes

Each request has its account's token as `Authorization: Bearer`. A captain's routes are open to officers
too, and an officer's to admins. A field with `?` is optional, and a day that's left out is today,
except for a `last_day`.

| Route | Who | Body, or what it returns |
|-|-|-|
| `POST /accounts` | admin | `name`, `role` (supplier, captain, officer or admin) |
| `POST`, `DELETE /accounts/:id/token` | admin | Issues a bearer token in place of the last, or revokes it |
| `GET /accounts` | officer | The accounts, without their tokens |
| `POST /categories` | admin | `name`, `base_unit` (ml, g or piece), `terms` |
| `PUT /categories/:id/rates/:starts_on` | admin | The terms from that day on. That's a day after today, or `2000-01-01` to correct the first terms |
| `GET /categories` | any account | The office's tables |
| `GET /in-port` | any account | The yachts in port, by id |
| `GET /in-port?due_by=` | captain | Those that plan to leave on or before that day. A captain gets only their own |
| `POST /visits` | officer | `yacht`, `registration`, `captain_id`, `arrived_on?`, `departs_on` |
| `GET /visits`, `GET /visits/:id` | captain | The visits that the caller may see, or one of them |
| `PUT /visits/:id/arrival` | officer | `arrived_on` |
| `PUT /visits/:id/departure` | captain | `departs_on`. Only an officer may put it later |
| `PUT /visits/:id/captain` | officer | `captain_id` |
| `POST`, `GET /visits/:id/stays` | captain | `name`, `passport`, `capacity` (crew, guest or child), `first_day?`, `last_day?` |
| `PUT /stays/:id/last-day` | captain | `last_day`, or null for "until the yacht leaves" |
| `DELETE /stays/:id` | captain | Cancels a stay |
| `POST /stays/:id/transfer` | officer | `to_visit_id`, `first_day?`, `capacity?`. It moves the person to another yacht |
| `GET /stays/:id/allowance` | captain | What one person earns of each category |
| `POST /visits/:id/declarations` | captain | `goods`, `note?` |
| `POST /visits/:id/deliveries` | supplier | `goods`, `note?` |
| `POST /visits/:id/sealings` | officer | `locker`, `found_seal?`, `breach?`, `new_seal`, `goods?` (to put back), `note?` |
| `POST /visits/:id/unsealings` | officer | `locker`, `found_seal?`, `breach?`, `new_seal?`, `goods` (empty for an inspection), `note?` |
| `POST /visits/:id/losses` | captain | `goods`, `note?`. It's pending until an officer accepts it |
| `POST /visits/:id/transfers` | captain | `to_visit_id`, `goods`, `note?`. It's pending too |
| `GET /entries?visit_id=&status=` | any account | The entries that the caller may see |
| `POST /entries/:id/accept`, `/void` | officer | Accepts a pending entry, or takes back an accepted one |
| `POST /entries/:id/reject` | captain | Ends a pending entry |
| `GET /visits/:id/lockers` | captain | `lockers`, each with its `locker`, `seal` and `breaches` (entry ids), even after clearance |
| `GET /visits/:id/statement` | captain | The books, and what may be released, for a yacht in port |
| `POST /visits/:id/clearance/preview` | captain | As for a clearance, but it compares neither `seals` nor `expected_duty`, and saves nothing |
| `POST /visits/:id/clearance` | officer | `counted` (goods), `seals?`, `departs_on?`, `expected_duty?`. This is final |
| `GET /visits/:id/clearance` | captain | The report that the clearance gave |

- Goods are lines of `category_id`, `count`, `size?` (1 by default) and `unit` (ml, cl, l, g, kg or
  piece). Every quantity in a reply is in its category's base unit.
- Terms give what a `crew` member, a `guest` and a `child` earn in a day, in base units. They also give
  the `duty_per_1000` base units, which is a litre, a kilogram or a thousand pieces.
- Lists are paged by `limit` and `after`, which takes the last page's `next`.
- A refusal is `{"error": …}`, usually with a `code`.
- To make a retry safe, send an `Idempotency-Key` header.

### Fine points

- A stay that shares a day with another of that person's gets `already_aboard`. For an officer, the
  `error` ends by naming the earliest that's in the way, as in `in stay 7 of visit 3`.
- A `new_seal` that any accepted entry has gets `seal_used`. The `error` ends by naming the visit, as
  in `on visit 3`.
- Lockers' names and seals' numbers are compared without the case of A to Z, dots, hyphens, any Unicode
  white space, U+00AD, U+200B to U+2015, U+2060, U+2212 and U+FEFF. Other look-alikes stay different,
  such as `O` and `0`, a Latin and a Cyrillic `A`, or a full-width hyphen and a plain one.
- Released bottles that no officer put back stay released, even if they're in the locker, since a count
  can't tell them from undeclared ones. A surplus shows as a negative `gap`, and offsets nothing.
- Any account can list the `id`, `yacht` and `country` of the yachts in port. Only an officer and a
  yacht's own captain get its `departs_on`, `overdue`, `breached` and `overdrawn`. A supplier who gives
  `due_by` gets 403.

## Limits

- `GET /healthz` doesn't check the database. It says `ok` even while other requests get 503.
- Categories' names are compared exactly, so `wine` and `Wine` are two categories, each with its own
  allowance. A category can't be renamed or removed.
- A transfer of stores needs no locker to be opened, so both yachts can keep their seals. The service
  takes the word of the officer who accepts it that the stores moved.

### Long tables

A category's rates have no limit. These times are for 200 categories and a yacht with 2,000 different
stays, on four cores that also ran Postgres. Other yachts' changes can wait for most of that time.

| Rates in each category | A preview | Releasing some of each category, or a clearance |
|-|-|-|
| 730 | 0.2 s | 2 s |
| 3,650, the most that was tried and worked | 1 s | 4 to 6 s |
| 7,300 | Not tried | The release gets 500, for want of memory |

If other yachts' changes never pause, one of those that closely follows another can take longer, which
was up to 9 s at 730 rates.

## What's proved, and what isn't

A rule can be checked in three ways.
- What's **proved** holds for all inputs. Each proof is about a calculation, or about the one route
  that's named.
- The **database** checks its rules at each commit, whichever route or program made the change. They're
  listed at the top of src/database.stet, and the tests show each check below refusing a bad write.
  They don't stop someone who can drop them, or turn off the database's triggers.
- What's **only tested** has been tried on some inputs, and could be wrong for others.

The proofs don't show any of these, for any rule:
- That the right rows are read or written. That includes finding a yacht's breaches, reading rates in
  order of date, and finding just a captain's own visits.
- That the caller's role or the island's day is right.
- That a route gives the calculations the right figures, and sends back their answers. That goes for a
  clearance's duty too.
- That no other route gets round a route's rule, as by letting a captain move a departure or a person.

The numbers below are those of the rules in NOTES.md. A race is two requests sent at once, and each is
tried in a dozen or two orders.

**What people earn,** which rules 1, 2 and 4 rely on
- Proved: It's the sum, over each of their days aboard, of the rate for that day. An allowance runs to
  the planned departure, or to today if the yacht has overstayed, and what's been earned runs to today.
  Neither runs past the departure of a yacht that's been cleared.
- Only tested: The database's own sum agrees with a day-by-day one, for drawn stays and rates.

**1. Nobody earns on two yachts for one day.**
- Proved: When a person changes yachts, each day of their stay goes to just one of them, and the day of
  the move goes to the new one. Up to any day, the two parts earn what the whole stay would have, if
  their capacity is the same. The route splits the stay on the day that was asked for, leaves the
  earlier days with the old yacht, and has the same passport join the new one for the rest.
- Database: Nobody has two stays on one day, and a passport is saved in only one spelling.
- Only tested: A captain races an officer for one person.

**2. A release fits the allowance, and what's under seal.**
- Proved: A yacht's books never show less than nothing under seal. A release is allowed just when it
  fits both what's under seal and what's left of the allowance. After a breach, what's been earned takes
  the allowance's place. A statement's `may_release` follows the same rule.
- Database: Each unsealing fits the allowance, or with a breach what's been earned, which it works out
  again from the saved stays and rates. It takes the writer's word for the day. The books never show
  less than nothing under seal.
- Only tested: A release races a breach, and each kind of cut in the allowance.

**3. Stores are counted once, exactly.**
- Proved: Packs become base units with no rounding. A request's lines are each counted once, under their
  own category, and are refused only if one doesn't fit its category or a total is too large. A transfer
  takes from one yacht's books just what it adds to the other's, and changes neither's releases or losses.
- Database: The books equal the accepted entries, on both yachts of a transfer.
- Only tested: The units have the right sizes, and a retry isn't counted twice.

**4. Duty is on just what isn't covered.**
- Proved: A category's duty is on what was released, plus any shortfall at the count, less what was
  earned up to the day of departure. An accepted loss isn't a shortfall. The duty is at that day's rate,
  is rounded down by less than a cent, and is never negative. A report's total is the sum of the duties
  that it's given. All that was released beyond what was earned is charged, whatever is counted or
  declared. But a shortfall is measured from the books, so stores that were never declared can hide one.
- Database: A clearance assesses every category in the books, and each figure of it follows from the
  count and the saved stays, rates and books.
- Only tested: The count that's saved is the officer's.

**5. Only an officer seals, opens, accepts or clears.**
- Database: The account that's recorded as doing so was an officer's or an admin's at the time, and
  can't be swapped for anyone else's.
- Only tested: Each route works for just the roles that are listed above.

**6. Captains and suppliers reach only their own records.**
- Proved: The list of yachts in port never works out `departs_on`, `overdue`, `breached`, `overdrawn`
  or who's due for a supplier. It works those fields out only for visits that it looked up as the caller.
- Only tested: Each route reaches just the caller's records. Their replies, refusals included, depend
  on another yacht's records only as NOTES.md allows. For that, three scenes are each played with and
  without a difference in those records, but how long a reply takes isn't compared. An officer's
  `already_aboard` names the right stay, and a captain's names none.

**7. A cleared yacht's records never change.**
- Database: A clearance leaves nobody aboard and nothing pending. After it, nothing can be added to,
  changed in or deleted from the visit, its stays, its entries, its books or its assessments.
- Only tested: A clearance races each kind of change to its stores or its people.

**8. A captain never makes a planned departure later.**
- Proved: The route that changes a planned departure never saves a later one for a captain.
- Only tested: A captain races an officer for the planned departure.

**9. A seal's number is used once.**
- Database: A new seal's number is in no other accepted entry.
- Only tested: Two officers race for one number. Entries that an earlier build saved count too.

**10. A wrong or missing seal is a breach.**
- Proved: A locker has the seal of the last accepted entry that names it, and lists each breach reported
  on it. It passes the check for opening just when that seal is what's found, or a breach is reported,
  within the limit of 100 lockers. A clearance's seals pass just when none is missing and none is extra,
  and the route succeeds only if they match the lockers that were read for that visit. But nothing
  requires that stores are ever sealed.
- Database: A new sealing or unsealing found just what its locker should have, or is a breach. Its seals
  can't be changed afterward, and it can't be brought back once it's voided. A clearance's seals aren't
  saved, so only the server checks those.
- Only tested: Two officers race for one seal, and a clearance races a change of seal. Entries that an
  earlier build saved count for their lockers.

**11. No more is put back than was released.**
- Proved: Stores can be put back just when that many are released, and that can be undone just when
  they're under seal. Neither changes the total of what's released and under seal.
- Database: The books never show less than nothing released.
- Only tested: Putting back races a void.

**12. The list of yachts in port agrees with each statement.**
- Proved: `departs_on` is the planned departure, and `overdue` is true just when that's before today.
  `overdrawn` is true just when a statement from the same records would have an overdrawn line.
- Only tested: The list is given the same records as a statement. A page shows all of a sealing or a
  clearance that races it, or none.

**13. That list's pages have each yacht that's due, just once.**
- Only tested: This is tried with `due_by`, and with a clearance between two pages.

**14. A yacht is cleared only at the expected duty.**
- Proved: A clearance that's given an `expected_duty` reports just that duty, and the assessments that
  it saves add up to it.
- Only tested: It's accepted when the duty does match.

**15. Spellings that differ only in what doesn't matter are one seal or one locker.**
- Only tested: The server's spelling is tried on every character. Each check, the database's too, is
  tried on each character that doesn't matter, and on their neighbours.

**16. A correction changes no report, and makes no visits overlap.**
- Proved: The route that sets a rate saves one only for a day after today, or as the first terms. It
  corrects those only if no clearance was found to have a line for the category, and lowers an allowance
  only if no unsealing was found to name it. The route that corrects an arrival changes nothing else,
  never puts it later, and saves it only after the check against the yacht's last departure has passed.
- Database: A new or a corrected arrival isn't before a saved departure of the same registration, and
  no arrival is put later.
- Only tested: Those clearances and unsealings are found, the check on an arrival is right, and valid
  corrections are accepted. A correction of first terms races an unsealing or a clearance, and one of an
  arrival races another or a clearance. A clearance races the yacht's next visit.

**The other rules**
- Proved: The routes that end, extend or cancel a stay never let a captain change a day before today.
  The check on a new stay refuses a captain whose `first_day` is before today, or is after both today
  and the planned departure.
- Database: A clearance isn't dated before the saved day of an accepted sealing or unsealing.
- Only tested: The route for a new stay makes that check, and a `first_day` that's left out is today.
  A clearance isn't dated before an old unsealing that has only a time, and a preview isn't dated before
  any. Each kind of entry is held to the quota of amounts.

### Tests of the whole server

It's only tested that valid requests are accepted, and that replies have the right figures. For that,
the whole server is compared with a plain day-by-day model. The model has two categories, all three
capacities, changing rates, backdating, pending entries, seals, breaches, putting back and the list of
yachts in port. The tests also send the server generated requests.

The scripts in test/ run the built program:

| Script | What it does |
|-|-|
| full_size.py | Uses the most categories, stays and lines, 124 rates a category, 100 lockers, one account's 20,000 amounts and another's 2,000 entries |
| long_tables.py | Releases from and clears the largest yachts within 10 s, at 730 rates a category |
| largest_page.py | Lists 100 yachts that each have the most stays and categories |
| busy_port.py | Pages through 300 yachts |
| history.py | Checks that a visit's work doesn't read through 50,000 past ones |
| quota.py | Fills a supplier's quota |
| sealers.py | Has eight officers seal at once |
| readme.py | Runs the example above, and compares what it prints |
