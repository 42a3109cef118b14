# Reviews

## 2027-01-09, at 7d88a68

One small bug, in how seals are compared. No wrong duty, lost data or reach into another yacht's
records was found. Wine below earns 500 ml a day for crew, and its duty is 4.00 a litre.

### Bug

**1. A no-break space or a typeset hyphen makes a seal or a locker a different one.** Text that's
pasted from a document or a web page can have these, and they look just like the plain ones.

Input: an officer seals the locker `aft store` with `S-760`, on a yacht with one crew member and
9,000 ml declared. The escapes are JSON's.

| Then | Right answer | The program's |
|-|-|-|
| Seal another locker with `S\u00a0760`, `S\u2010760` or `S\u2011760` | 409 `seal_used`, as `S 760` gets | 201 for each |
| Release 100 ml from `aft\u00a0store`, with no `found_seal` and no `breach` | 409 `wrong_seal`, as `aft store` gets | 201, as a new locker |
| Seal a locker named `\u00a0` with the number `\u00a0` | 400 | 201 |
| Seal another yacht with `T\u2011770`, and then inspect or clear it with `T-770` | 201 | 409 `wrong_seal` |

Why: NOTES.md says that spaces and hyphens don't matter in a name or a number, and limits only case
to A to Z. So one number is accepted twice (rule 9), and a locker is opened past a missing seal with
no breach (rule 10). In the last row, an intact seal looks wrong, and reporting that as a breach
would end an honest yacht's credit. A final line feed, as in `S-760\n`, makes a new number too.

### For the owner to decide

README.md or NOTES.md allows each of these. Each was tried, and could hurt someone.

- **Stores needn't ever be sealed.** A yacht with 9,000 ml and no sealing is cleared with no `seals`.
  And an unsealing can release goods from a locker that no entry has named, with no seal found, so
  a mistyped name skips the check. Should either be refused, or pointed out to the officer?
- **Undeclared stores hide a shortfall.** A yacht has 9 l, uses 4 l with no release, and leaves on
  its first day. It owes 14.00 if it declared 9 l, and nothing if it declared 5 l.
- **A slip in the count is final.** Counting 900 ml for 9,000 made 7,600 ml dutiable, and no route
  can correct a clearance.
- **Any captain can hold up another yacht's clearance,** by a pending transfer of 0 ml, and send
  another as soon as it's rejected.
- **The largest yacht holds up the port.** With 2,000 different stays, 200 categories and over 120
  rates each, an unsealing took 7 s and a clearance 10 s, and other yachts' changes waited up to 8 s.
  All succeeded. With 150 stays and 20 categories, none took a second. test/full_size.py doesn't
  show this, since its stays all have the same days.

These were accepted in earlier tickets, and still rest on the officer's care:
- Nine made-up crew, added by the captain on the last day, took a duty of 18.00 to nothing.
- A stray delivery of 90 l put 358.00 on a yacht that never had it.
- A stay with no last day keeps that passport off every other yacht.
- A yacht can be cleared after its breach is voided, though a seal was missing.

### What was tried, and held

All of it was on the built program and Postgres.
- 6,400 random requests in 40 ports of three yachts, half of them from 12 callers at once. Every 20
  requests, the statements, clearances and list of yachts in port were compared with a separate
  day-by-day model, and no person had two stays on a day. None got a 5xx.
- Edges of `due_by`, paging, dates, packs and duty rates, and odd text in names, notes and seals.
- A stranger, a supplier, another yacht's captain and a replaced captain.
- Repeats under an `Idempotency-Key`, and a kill during 120 declarations, which were then all sent
  again and each counted once. A page's `next` still works after a restart.
- An overstay, by restarting in a time zone that's a day ahead, and a misspelt `TZ`, which is refused.
- An upgrade from the build before seals, with shared and blank numbers and a cleared yacht.
- README.md's example, which owes 4.00 as it says.

## 2027-01-09, a second look, at 5ec44ee

The code is as it was above, and that review's bug and questions still stand. This one found one
more small bug, at a size that few ports would reach. It found no wrong duty, lost data or leak.

### Bug

**1. The largest yacht can't be cleared once the office's tables are long.** Above, it was only slow.

Input: 200 categories, each with a new rate on each of the last 365 days. A yacht arrived 400 days
ago, has 2,000 stays of 1 to 5 days, no two with the same days, and declares 9,000 ml of each category.
An officer clears it, counting 8,999 ml of each. The past rates were added by SQL, since the route
only takes later days. The rest went through the routes.

Right answer: 201 with the report, in seconds. The yacht is within NOTES.md's limits, which put none
on rates, and its preview gives that report in 2 s.

The program's: 503 after 31 s, three times out of three, and the yacht stays in port. Each try held
up another yacht's declaration for 27 s. Releasing 1 ml of each category gets the same 503.

On a like yacht with 120 rates a category, both succeeded in about 13 s. With 1,500, the preview gets
503 too. A yacht with 8 stays and 10 categories was cleared in under 2 s, even with 1,500.

### For the owner to decide

README.md or NOTES.md allows each of these. Each was tried, and could hurt someone.

- **The records can change between the officer's check and the clearance,** which is final and gives
  no warning. After a preview of 18.00, the captain added nine crew, and the same count was cleared
  at nothing. After a preview of nothing, a supplier recorded 90 l, and the same count was cleared at
  358.00. So the checks in "Before clearing a yacht" can't prevent either. Should a clearance be
  refused if it differs from the preview that the officer saw?
- **A slip in a category's first terms stands for today and all earlier days.** With a duty of 400
  typed for 4.00, the correction for today got `day_has_begun`, though nothing had used the category.
  A missing litre was then charged 400.00.
- **An `arrived_on` that's left out by mistake can't be put right,** even by clearing the yacht and
  opening its visit again. For a yacht that came three days ago, each way got `bad_dates`, so its
  people lose those days' allowance.
- **A transfer needs no locker to be opened.** All 9 l passed between two sealed yachts, and both kept
  their seals. The sender was then cleared, owing nothing, and the transfer could no longer be voided.
  If the stores never came, the receiver owes 34.00, unless an officer accepts them as a loss.
- **Correcting an earlier unsealing frees a cut seal's number.** A locker went from T1 to T2 to T3,
  and the unsealing that put on T2 was voided for a wrong amount. Another yacht was then sealed with
  T2, though an accepted entry had found and cut it. Nor could the right amount be recorded under the
  intact T3, which gets `seal_used`.
- **`wine`, `Wine` and `wine ` can be three categories,** each with its own allowance, and none can
  be renamed or removed.
- **`/healthz` says `ok` while the database can't be reached,** and other requests get 503.

### What was tried, and held

All of it was on the built program and Postgres.
- Two copies of the server on one database, with 979 of their connections to it cut at random, some
  at a commit. 400 yachts went from arrival to clearance, retrying under an `Idempotency-Key`. Each
  entry was saved once, and each duty was right. The failed tries got 503, but for one 500.
- The island's midnight passing while two copies ran, with a new rate starting and ten clearances
  sent across it. Each had one day's allowance and that same day's duty.
- 1,900 more visits with 10 categories, from 8 and from 100 callers at once. None got a 5xx, though
  with 100 the slowest reply took 17 s. A captain who flooded their own yacht from 16 connections
  didn't keep an officer from reporting a breach or clearing it.
- A dump and a restore, after which the visits, books, lockers, clearances and journal read the same,
  and a used seal was still refused.
- Numbers with exponents, extra decimals or over 64 bits, misspelt and repeated fields, a NUL, and half
  of a surrogate pair. None was rounded or got a 5xx. A misspelt name in a query, such as `dueby`, is
  ignored.
- One list's `next` in another list, one account's key from another, a repeat after its stay had moved
  yachts, and a token that was revoked on the other copy.
