#!/usr/bin/env python3
"""Releases from and clears the largest yacht, when each category has a new rate every day."""
import datetime
from server import call, enrol, ml, serving, slowest, sql, terms

CATEGORIES, RATES, STAYS, SECONDS = 200, 730, 2000, 10
TODAY = datetime.date.today()


def day(number):
    return (TODAY + datetime.timedelta(number)).isoformat()


def each(quantity):
    return [ml(quantity, category) for category in range(1, CATEGORIES + 1)]


def set_up_tables():
    for n in range(CATEGORIES):
        call("POST", "/categories", {"name": f"c{n}", "base_unit": "ml", "terms": terms(500)})
    sql(f"""
        insert into rate select id, date '{TODAY}' - n, 500 + n % 2, 750, 0, 4
        from category, generate_series(0, {RATES - 1}) n""")


def largest_yacht(captain):
    """Five stays begin on each of its first 400 days, and last from one day to five."""
    visit = call("POST", "/visits", {
        "yacht": "largest", "registration": {"country": "CYM", "number": "1"},
        "captain_id": captain, "arrived_on": day(-404), "departs_on": day(9)})["id"]
    sql(f"""
        insert into stay (visit_id, name, country, number, capacity, first_day, last_day)
        select {visit}, 'ann', 'GBR', n, 'crew', first_day, first_day + n % 5
        from generate_series(0, {STAYS - 1}) n, lateral (select date '{day(-404)}' + n / 5) began (first_day)""")

    path = f"/visits/{visit}"
    call("POST", path + "/declarations", {"goods": each(9000)})
    call("POST", path + "/unsealings", {"locker": "aft", "goods": each(1)}, expect=(201,))
    preview = call("POST", path + "/clearance/preview", {"counted": each(8999)})
    report = call("POST", path + "/clearance", {"counted": each(8999)}, expect=(201,))
    assert report == preview and report["duty"] == 0


with serving():
    set_up_tables()
    largest_yacht(enrol("captain")[0])

for route, seconds in sorted(slowest.items()):
    print(f"{seconds:6.2f} s  {route}")
assert max(slowest.values()) < SECONDS
