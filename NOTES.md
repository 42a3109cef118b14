# Notes

## Rules that must always hold

1. Nobody earns an allowance on two yachts for the same day.
2. No unsealing releases more than the yacht's allowance leaves, or more than it has under seal.
   While the yacht has an accepted breach, what it has earned up to today takes the allowance's place.
3. Stores are counted once, in exact base units. What leaves one yacht in a transfer is just what
   reaches the other, and it's still untaxed.
4. Nobody pays duty on what their allowance or an accepted loss covers, and all that's gone beyond
   those is charged. All that was released beyond what was earned is charged, whatever is counted,
   unless an officer put it back under seal.
5. Only an officer seals or opens a locker, accepts a loss or clears a yacht.
6. A captain sees and changes only their own yacht's records, and a supplier only their own
   deliveries. They learn no more of another yacht than is listed below.
7. Once a yacht is cleared, its books and its duty never change.
8. A captain never makes a planned departure later.
9. A seal's number is never accepted while another accepted entry has it.
10. No locker is opened or resealed, and no yacht is cleared, past a wrong or missing seal without a
    breach on record.
11. No more is put back than was released, and putting back never creates stores.
12. What the list of yachts in port says of a yacht agrees with its visit and its statement at that
    moment.
13. An officer who follows that list's pages sees each yacht that's due, just once.
14. A yacht is never cleared at a duty other than the `expected_duty` that was given.
15. Spellings that differ only in characters that don't matter are one seal or one locker, in every
    check.
16. No correction changes a cleared yacht's report, or makes a yacht arrive before it last departed.

## Other rules

These are the ones that neither SPEC.md nor README.md gives.

### Visits
- A person is a passport, and a yacht is a registration. Each is a country, which is any three
  letters, and a number. Case doesn't matter in either, and nor do a number's spaces, dots and hyphens.
  Someone who shows two passports, or one under two countries, is two people to the service.
- A yacht has one open visit at a time, and can come back on the day that it last departed. While it's
  in port, another visit gets `already_in_port`, even if it's also dated too early.
- An arrival can't be in the future. One that's corrected too far back can't be put right.
- A departure can be brought forward, even if the yacht has already drawn more than it will earn, but
  not to a day that has passed. A captain who asks for any day after the planned one gets
  `officer_only`, even if that day has passed. So only an officer can change an overstayer's plan.

### Stays
- The days of arrival and departure both count in full.
- Only an officer can add, end or cancel a stay in a way that changes a day before today. Only an
  officer can add one that begins after both today and the planned departure.
- A stay's days may lie past the planned departure, and earn nothing unless the yacht stays for them.
  A stay with no last day holds the person until it's ended or the yacht is cleared.
- If a person's old yacht is cleared before their move is recorded, it keeps the day of its departure.

### The office's tables
- A category's first terms apply to every day before its next rate. So correcting them can change
  what a yacht in port has earned, and its duty. Later terms can be replaced until their day begins.
- Any clearance's line for a category stops every correction, even one that changes nothing, and even
  if the yacht only counted stores that it never declared. An accepted unsealing stops a lower
  allowance even if it released none of the category that it names, or the stores were put back.
- One person's allowance is always worked out from the present tables. So on a cleared yacht, it can
  change for a category that the clearance has no line for.

### Stores
- Stores are counted by yacht and category, and not by locker.
- A loss is of sealed stores. A pending loss or transfer reserves nothing, and can be accepted only
  if the stores are under seal then.
- Either yacht's captain can reject a pending transfer. Accepting it doesn't need the receiver's
  consent.
- A voided entry stays in the journal, but no longer counts for its goods, its locker's seal or its
  breach, and its seal's number is free. That holds even if the locker has been opened since, and
  later entries aren't checked again.
- An entry can't be voided if that would leave less than nothing under seal or released, or if
  either of its yachts has been cleared. Voiding a sealing needs no allowance, since duty settles that.

### Lockers and seals
- A name or a number that has only characters that don't matter (README.md lists them) gets 400, even
  in a preview. Each is shown as it was written, and can have 100 characters, including those.
- A locker that no accepted entry names should have no seal, so finding one there is `wrong_seal`.
- An entry with `breach` true is a breach even if it found the right seal.
- Only a `new_seal` uses a number up. It stays used after the seal is cut or the yacht is cleared.
- A sealing or an unsealing is refused first for `over_quota`, then `wrong_seal`, then `seal_used`,
  and last with a 409 about its goods.
- Entries that an earlier build saved count as new ones do, by today's spelling. So they may share a
  number, or now name one locker, which should have only its last entry's seal. All of their numbers
  are used. A blank seal is no seal, and an unsealing from before seals were checked is never a breach.
  No request can name a blank locker, though a clearance needs its seal, so the officer voids that
  entry and records it again.

### The list of yachts in port
- An empty `due_by` isn't a date, so it gets 400.
- Each page is of one moment. A yacht that arrives or changes its plan while an officer is paging is
  listed if it's due when its page is read.

### Departure
- A clearance is refused while a loss or a transfer in either direction is pending, or if a category
  that should have stores isn't counted. After those, it's refused unless its `seals` are just the
  ones that the lockers should have, even if the yacht has a breach. Its total duty is compared last,
  and changes that leave that total alone aren't noticed.
- An `expected_duty` that's negative or has a fraction of a cent gets 400, even in a preview. One
  that's null is as good as left out.
- A clearance or a preview may be dated back as far as the arrival, but not before the island's day
  of the last accepted sealing or unsealing. An inspection counts. Other kinds of entry don't, since
  they may be recorded late.
- A clearance ends every stay by its day, and drops those that would have begun later.
- Unused allowance covers stores that are missing with no explanation, in its own category only.
- Duty is rounded down to the cent once for each category. The service doesn't record its payment.
  Sums of money have two decimal places.

### What a captain or a supplier can learn of another yacht
- Its visit's id, its name and its country, and whether it's still in port.
- The whole entry of a transfer with their own yacht, or of their own delivery, and what becomes of it.
- That a person whom they declare is aboard some yacht on one of those days. By trying other days,
  a captain can find out which days those are.
- How busy the port is. Accounts, visits, stays and entries are numbered across the port, so the gaps
  in one's own show how many others there are, but not whose.
- That its books are full. A supplier can only find that if others have put over 8 × 10^11 base
  units of a category in them.

### Accounts and limits
- `ADMIN_TOKEN` signs in as account 1, and only changing that setting revokes it.
- The name of an account, a category, a yacht or a person has 1 to 100 characters, and a note has up
  to 500.
- Dates are from 2000 to 9999. There can be 200 categories, 2,000 stays and 100 lockers in a visit,
  2,000 entries by each account for a visit, and 500 lines of goods in a request.
- One account's entries for a visit can hold 20,000 amounts in all, whatever their status. An amount
  is one category in one entry, and a transfer counts for the visit that sends it. An inspection has
  none, and nor has a sealing that puts nothing back, so this limit never refuses those.
- A request's body can have 64 KiB, or 192 KiB for a clearance or a preview.
- A delivery has up to 10^8 base units of a category, which is 100,000 litres or 100 tonnes.
- A line has up to a million packs of up to a million units. A visit takes aboard up to 10^12 base
  units of a category. A day's allowance is up to a million, and duty is up to 100,000 per 1,000.
