#!/usr/bin/env python3
"""Runs the built server at its limits, and with many callers at once."""
from concurrent.futures import ThreadPoolExecutor
from server import arrive, call, ml, serving, slowest, sql, terms

CATEGORIES, STAYS, LINES = 200, 2000, 500

# A category's rates have no limit. This is one a month for ten years.
PAST_RATES = 120

# With an unsealing, a loss and a transfer, this many declarations fill an account's 20,000 amounts.
ENTRIES = 97


def board(visit, name, **days):
    return call("POST", f"/visits/{visit}/stays", {
        "name": name, "passport": {"country": "GBR", "number": name}, "capacity": "crew", **days},
        expect=(201, 409))


def set_up_tables():
    for n in range(CATEGORIES):
        call("POST", "/categories", {"name": f"c{n}", "base_unit": "ml", "terms": terms(1000)})
    call("POST", "/categories", {"name": "more", "base_unit": "ml", "terms": terms(1)}, expect=(409,))


def many_callers(captain):
    """Eight officers work on their own yachts, and then all on one."""
    def own_yacht(n):
        visit = arrive(f"own{n}", captain)
        assert "id" in board(visit, f"own{n}")
        for _ in range(10):
            call("POST", f"/visits/{visit}/declarations", {"goods": [ml(10)]})
            call("POST", f"/visits/{visit}/unsealings", {"locker": "aft", "goods": [ml(3)]})
        return call("GET", f"/visits/{visit}/statement")["lines"][0]["should_remain"]

    shared = arrive("shared", captain)
    board(shared, "shared", first_day="9999-12-31")  # One day, so 1,000 ml.
    call("POST", f"/visits/{shared}/declarations", {"goods": [ml(5000)]})

    def draw(_):
        body = {"locker": "aft", "goods": [ml(100)]}
        return call("POST", f"/visits/{shared}/unsealings", body, expect=(201, 409)).get("code")

    with ThreadPoolExecutor(8) as pool:
        assert list(pool.map(own_yacht, range(8))) == [70] * 8
        codes = list(pool.map(draw, range(24)))
    assert codes.count(None) == 10 and codes.count("over_allowance") == 14, codes


def largest_visit(captain):
    for category in range(1, CATEGORIES + 1):
        for year in range(9000, 9003):
            call("PUT", f"/categories/{category}/rates/{year}-01-01", terms(1000000))
    sql(f"""
        insert into rate
        select id, date '2010-01-01' + make_interval(months => n), 1000, 1000, 0, 100000
        from category, generate_series(1, {PAST_RATES}) n""")

    visit, other = arrive("largest", captain), arrive("other", captain)
    for n in range(STAYS):
        stay = board(visit, f"p{n}")["id"]
    assert board(visit, "one more")["code"] == "over_quota"

    goods = [ml(1000000, n % CATEGORIES + 1) for n in range(LINES)]
    for _ in range(ENTRIES):
        entry = call("POST", f"/visits/{visit}/declarations", {"goods": goods})
    call("POST", f"/entries/{entry['id']}/void")
    call("POST", f"/visits/{visit}/unsealings", {"locker": "aft", "goods": goods})
    for path, extra in [("losses", {}), ("transfers", {"to_visit_id": other})]:
        entry = call("POST", f"/visits/{visit}/{path}", {"goods": goods, **extra})
        call("POST", f"/entries/{entry['id']}/accept")
    call("POST", f"/visits/{visit}/declarations", {"goods": [ml(1)]}, expect=(409,))

    lines = call("GET", f"/visits/{visit}/statement")["lines"]
    assert sum(line["should_remain"] for line in lines) == (ENTRIES - 4) * LINES * 1000000
    for path in ["/categories", "/entries", f"/entries?visit_id={visit}", f"/visits/{visit}/stays",
                 f"/stays/{stay}/allowance"]:
        call("GET", path)

    count = {"counted": [ml(0, n % CATEGORIES + 1) for n in range(LINES)]}
    call("POST", f"/visits/{visit}/clearance/preview", count)
    report = call("POST", f"/visits/{visit}/clearance", count)
    earned = sum(line["earned"] for line in report["lines"])
    assert report["duty"] == ((ENTRIES - 3) * LINES * 1000000 - earned) * 100
    assert call("GET", f"/visits/{visit}/clearance") == report


with serving():
    captain = call("POST", "/accounts", {"name": "ann", "role": "captain"})["id"]
    set_up_tables()
    many_callers(captain)
    largest_visit(captain)

for route, seconds in sorted(slowest.items()):
    print(f"{seconds:6.2f} s  {route}")
