# Reviews

## 2027-01-09, at 7d88a68

One small bug, in how seals are compared. No wrong duty, lost data or reach into another yacht's
records was found. Wine below earns 500 ml a day for crew, and its duty is 4.00 a litre.

### Bug

**1. A no-break space or a typeset hyphen makes a seal or a locker a different one.** Text that's
pasted from a document or a web page can have these, and they look just like the plain ones.

Input: an officer seals the locker `aft store` with `S-760`, on a yacht with one crew member and
9,000 ml declared. The escapes are JSON's.

| Then | Right answer | The program's |
|-|-|-|
| Seal another locker with `S\u00a0760`, `S\u2010760` or `S\u2011760` | 409 `seal_used`, as `S 760` gets | 201 for each |
| Release 100 ml from `aft\u00a0store`, with no `found_seal` and no `breach` | 409 `wrong_seal`, as `aft store` gets | 201, as a new locker |
| Seal a locker named `\u00a0` with the number `\u00a0` | 400 | 201 |
| Seal another yacht with `T\u2011770`, and then inspect or clear it with `T-770` | 201 | 409 `wrong_seal` |

Why: NOTES.md says that spaces and hyphens don't matter in a name or a number, and limits only case
to A to Z. So one number is accepted twice (rule 9), and a locker is opened past a missing seal with
no breach (rule 10). In the last row, an intact seal looks wrong, and reporting that as a breach
would end an honest yacht's credit. A final line feed, as in `S-760\n`, makes a new number too.

### For the owner to decide

README.md or NOTES.md allows each of these. Each was tried, and could hurt someone.

- **Stores needn't ever be sealed.** A yacht with 9,000 ml and no sealing is cleared with no `seals`.
  And an unsealing can release goods from a locker that no entry has named, with no seal found, so
  a mistyped name skips the check. Should either be refused, or pointed out to the officer?
- **Undeclared stores hide a shortfall.** A yacht has 9 l, uses 4 l with no release, and leaves on
  its first day. It owes 14.00 if it declared 9 l, and nothing if it declared 5 l.
- **A slip in the count is final.** Counting 900 ml for 9,000 made 7,600 ml dutiable, and no route
  can correct a clearance.
- **Any captain can hold up another yacht's clearance,** by a pending transfer of 0 ml, and send
  another as soon as it's rejected.
- **The largest yacht holds up the port.** With 2,000 different stays, 200 categories and over 120
  rates each, an unsealing took 7 s and a clearance 10 s, and other yachts' changes waited up to 8 s.
  All succeeded. With 150 stays and 20 categories, none took a second. test/full_size.py doesn't
  show this, since its stays all have the same days.

These were accepted in earlier tickets, and still rest on the officer's care:
- Nine made-up crew, added by the captain on the last day, took a duty of 18.00 to nothing.
- A stray delivery of 90 l put 358.00 on a yacht that never had it.
- A stay with no last day keeps that passport off every other yacht.
- A yacht can be cleared after its breach is voided, though a seal was missing.

### What was tried, and held

All of it was on the built program and Postgres.
- 6,400 random requests in 40 ports of three yachts, half of them from 12 callers at once. Every 20
  requests, the statements, clearances and list of yachts in port were compared with a separate
  day-by-day model, and no person had two stays on a day. None got a 5xx.
- Edges of `due_by`, paging, dates, packs and duty rates, and odd text in names, notes and seals.
- A stranger, a supplier, another yacht's captain and a replaced captain.
- Repeats under an `Idempotency-Key`, and a kill during 120 declarations, which were then all sent
  again and each counted once. A page's `next` still works after a restart.
- An overstay, by restarting in a time zone that's a day ahead, and a misspelt `TZ`, which is refused.
- An upgrade from the build before seals, with shared and blank numbers and a cleared yacht.
- README.md's example, which owes 4.00 as it says.
