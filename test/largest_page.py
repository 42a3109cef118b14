#!/usr/bin/env python3
"""Lists a page of yachts that each have the most stays and categories."""
from server import add_categories, call, enrol, serving, slowest, sql

YACHTS, STAYS, CATEGORIES = 100, 2000, 200

# A category's rates have no limit. This is one a month for ten years.
RATES = 120


def add_yachts(captain):
    """No two of a yacht's stays are alike, and each spans all of the rates. A yacht has drawn just
    what it will earn of each category, so no sum can stop early. Only the last has 1 ml more."""
    sql(f"""
        alter table visit disable trigger user;
        alter table stay disable trigger user;
        alter table stock disable trigger user;
        insert into rate
        select id, date '2010-01-01' + make_interval(months => n), 1, 1, 0, 100000
        from category, generate_series(1, {RATES}) n;
        insert into visit (yacht, country, number, captain_id, arrived_on, departs_on)
        select 'large', 'CYM', n, {captain}, '2000-01-01', '9999-12-31' from generate_series(1, {YACHTS}) n;
        insert into stay (visit_id, name, country, number, capacity, first_day)
        select id, 'ann', 'GBR', id * {STAYS} + n, 'crew', arrived_on + n
        from visit, generate_series(1, {STAYS}) n;
        insert into stock
        select visit_id, category.id, days + 1, 0, 0, 0, days, 0
        from category, (
          select visit_id, sum(date '9999-12-31' - first_day + 1) as days from stay group by visit_id) earned;
        update stock set released = declared where visit_id = {YACHTS} and category_id = {CATEGORIES};
        analyze rate, visit, stay, stock""")


with serving():
    add_categories(CATEGORIES, daily=1)
    add_yachts(enrol("captain")[0])

    yachts = call("GET", "/in-port")["items"]
    assert [yacht["overdrawn"] for yacht in yachts] == [False] * (YACHTS - 1) + [True]

print(f"The page took {slowest['GET /in-port']:.2f} s")
