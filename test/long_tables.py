#!/usr/bin/env python3
"""Takes the largest yachts from arrival to clearance, when each category has a new rate every day.
No request may take 10 s, and nor may another yacht's declaration during a release or a clearance.
To try longer tables by hand, give the number of rates as an argument."""
import collections, datetime, sys, time
from concurrent.futures import ThreadPoolExecutor
from server import add_categories, arrive, call, enrol, ml, pin_to_noon, serving, slowest, sql, terms

CATEGORIES, STAYS, SECONDS = 200, 2000, 10
RATES = int(sys.argv[1]) if sys.argv[1:] else 730
CAPACITIES = ["crew", "guest", "child"]

TODAY = pin_to_noon()


# Each of these gives a stay's capacity, first day and last day. Day 0 is today.

def short_stay(n):
    """Five begin on each of 400 days, and last from one day to five."""
    return "crew", -404 + n // 5, -404 + n // 5 + n % 5


def long_stay(n):
    """No two begin or end on the same day, and most span most of the rates."""
    return CAPACITIES[n % 3], -2001 + n, 1 + n if n % 10 else None


def day(number):
    return (TODAY + datetime.timedelta(number)).isoformat()


def each(quantity):
    return [ml(quantity, category) for category in range(1, CATEGORIES + 1)]


def set_up_tables():
    add_categories(CATEGORIES, daily=500)
    sql(f"""
        insert into rate select id, date '{TODAY}' - n, 500 + n % 2, 750 + n % 3, n % 5, 4
        from category, generate_series(0, {RATES - 1}) n""")
    call("PUT", f"/categories/{CATEGORIES}/rates/2000-01-01", terms(500))


def earned(stays):
    """What they have earned of one category, a day at a time."""
    aboard = collections.Counter(
        (capacity, -on) for capacity, first, last in stays for on in range(first, min(last or 0, 0) + 1))
    return sum(
        heads * ({"crew": 500 + n % 2, "guest": 750 + n % 3, "child": n % 5} if n < RATES else terms(500))[capacity]
        for (capacity, n), heads in aboard.items())


def beside_a_declaration(other, path, body):
    with ThreadPoolExecutor(1) as pool:
        reply = pool.submit(call, "POST", path, body, expect=(201,))
        time.sleep(0.5)
        call("POST", f"/visits/{other}/declarations", {"goods": [ml(1)]})
        return reply.result()


def largest_yacht(captain, other, shape):
    stays, name = [shape(n) for n in range(STAYS)], shape.__name__.replace("_", " ")
    visit = arrive(name, captain, arrived_on=day(stays[0][1]), departs_on=day(9))
    rows = ",".join(f"('{capacity}',{first},{last or 'null'})" for capacity, first, last in stays)
    sql(f"""
        insert into stay (visit_id, name, country, number, capacity, first_day, last_day)
        select {visit}, 'ann', 'GBR', {visit * STAYS} + row_number() over (), capacity,
          date '{TODAY}' + first, date '{TODAY}' + last
        from (values {rows}) given (capacity, first, last)""")

    path, count = f"/visits/{visit}", {"counted": each(8999), "departs_on": day(0)}
    call("PUT", path + "/arrival", {"arrived_on": day(stays[0][1] - 1)})
    call("POST", path + "/declarations", {"goods": each(9000)})
    beside_a_declaration(other, path + "/unsealings", {"locker": "aft", "goods": each(1)})
    stay = call("GET", path + "/stays")["items"][0]["id"]
    for page in [path + "/statement", f"/stays/{stay}/allowance", "/in-port", "/categories"]:
        call("GET", page)

    preview = call("POST", path + "/clearance/preview", count)
    report = beside_a_declaration(other, path + "/clearance", {**count, "expected_duty": 0})
    assert report == preview == call("GET", path + "/clearance") and report["duty"] == 0
    assert [line["earned"] for line in report["lines"]] == [earned(stays)] * CATEGORIES


with serving():
    set_up_tables()
    captain, _ = enrol("captain")
    other = arrive("other", captain)
    largest_yacht(captain, other, short_stay)

    # Postgres may plan a check differently once it has statistics.
    sql("analyze rate, visit, stay, entry, entry_amount, stock")
    largest_yacht(captain, other, long_stay)

for route, seconds in sorted(slowest.items()):
    print(f"{seconds:6.2f} s  {route}")
assert max(slowest.values()) < SECONDS
