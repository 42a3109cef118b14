# Notes

## Open questions

SPEC.md is a brief. These are the readings that the office should confirm.

1. **May an allowance be released before it's earned?** Yes. The spec has releases depend on
   departure dates, so a yacht may draw what its people will have earned by its planned departure.
   If it then leaves early or loses crew, it owes duty on what it drew and didn't earn.
2. **Which yacht gets the day on which a person changes yachts?** The one that they join.
3. **Do the days of arrival and departure count?** Both do, in full.
4. **Does unused allowance cover stores that are missing with no explanation?** Yes, since duty
   applies "only" beyond the allowance and accepted losses. It only covers its own category.
5. **Which duty rate applies, and how is it rounded?** The one in force on the day of departure,
   rounded down to the cent once for each category.
6. **Who is "a person"?** A passport: its country and its number. Someone who shows two passports
   is two people to the service, and only an officer can notice that.

## Rules that must always hold

1. Nobody earns an allowance on two yachts for the same day.
2. Nothing is released beyond the yacht's allowance, or beyond what it has under seal.
3. Stores are counted once, in exact base units. What leaves one yacht in a transfer is just what
   reaches the other, and it's still untaxed.
4. Nobody pays duty on what their allowance or an accepted loss covers, and all that's gone beyond
   those is charged.
5. Only an officer opens a seal, accepts a loss or clears a yacht.
6. A captain sees and changes only their own yacht's records, and a supplier only their own
   deliveries.
7. Once a yacht is cleared, its books and its duty never change.
