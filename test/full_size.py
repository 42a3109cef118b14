#!/usr/bin/env python3
"""Runs the built server at its limits, and with many callers at once."""
from concurrent.futures import ThreadPoolExecutor
from server import add_categories, arrive, call, crew, enrol, ml, serving, slowest, sql, terms

CATEGORIES, STAYS, LINES, LOCKERS = 200, 2000, 500, 100

# A category's rates have no limit. This is one a month for ten years.
PAST_RATES = 120

# With an unsealing, a loss and a transfer, this many declarations fill an account's 20,000 amounts.
ENTRIES = 97


def board(visit, name, **days):
    return call("POST", f"/visits/{visit}/stays", {**crew(name), **days}, expect=(201, 409))


def set_up_tables():
    add_categories(CATEGORIES, daily=1000)
    call("POST", "/categories", {"name": "more", "base_unit": "ml", "terms": terms(1)}, expect=(409,))


def many_callers(captain):
    """Eight officers work on their own yachts, and then all on one."""
    def own_yacht(n):
        visit = arrive(f"own{n}", captain)
        assert "id" in board(visit, f"own{n}")
        for _ in range(10):
            call("POST", f"/visits/{visit}/declarations", {"goods": [ml(10)]})
            call("POST", f"/visits/{visit}/unsealings", {"locker": "aft", "goods": [ml(3)]})
        return call("GET", f"/visits/{visit}/statement")["lines"][0]["should_remain"]

    shared = arrive("shared", captain)
    board(shared, "shared", first_day="9999-12-31")  # One day, so 1,000 ml.
    call("POST", f"/visits/{shared}/declarations", {"goods": [ml(5000)]})

    def draw(_):
        body = {"locker": "aft", "goods": [ml(100)]}
        return call("POST", f"/visits/{shared}/unsealings", body, expect=(201, 409)).get("code")

    with ThreadPoolExecutor(8) as pool:
        assert list(pool.map(own_yacht, range(8))) == [70] * 8
        codes = list(pool.map(draw, range(24)))
    assert codes.count(None) == 10 and codes.count("over_allowance") == 14, codes


def longest(n):
    """A name or a number that takes 1,200 bytes of JSON."""
    return chr(0x1F300 + n) * 100


def use_up_entries(visit, officer_id, officer, goods):
    """Brings an officer's entries to 2,000, and leaves the books and the seals as they were."""
    path = f"/visits/{visit}"
    sql(f"""
        insert into entry (kind, status, visit_id, locker, breach, note, recorded_by)
        select 'unsealing', 'accepted', {visit}, '{longest(0)}', true, '', {officer_id}
        from generate_series(1, {2000 - LOCKERS - 2})""")
    door = {"locker": longest(0), "new_seal": longest(LOCKERS)}
    put_back = call("POST", path + "/sealings", {**door, "goods": goods}, token=officer)
    call("POST", f"/entries/{put_back['id']}/void")
    drawn = call("POST", path + "/unsealings", {**door, "goods": [ml(0)]}, token=officer)
    assert drawn["new_seal"] == longest(LOCKERS)
    full = call("POST", path + "/sealings", {"locker": longest(0), "new_seal": "1"}, (409,), officer)
    assert full["code"] == "over_quota"


def largest_visit(captain):
    for category in range(1, CATEGORIES + 1):
        for year in range(9000, 9003):
            call("PUT", f"/categories/{category}/rates/{year}-01-01", terms(1000000))
    sql(f"""
        insert into rate
        select id, date '2010-01-01' + make_interval(months => n), 1000, 1000, 0, 100000
        from category, generate_series(1, {PAST_RATES}) n""")

    visit, other = arrive("largest", captain), arrive("other", captain)
    for n in range(STAYS):
        stay = board(visit, f"p{n}")["id"]
    assert board(visit, "one more")["code"] == "over_quota"

    officer_id, officer = enrol("officer")
    for n in range(LOCKERS + 1):
        call("POST", f"/visits/{visit}/sealings", {"locker": longest(n), "new_seal": longest(n)},
             expect=(201 if n < LOCKERS else 409,), token=officer)

    goods = [ml(1000000, n % CATEGORIES + 1) for n in range(LINES)]
    for _ in range(ENTRIES):
        entry = call("POST", f"/visits/{visit}/declarations", {"goods": goods})
    call("POST", f"/entries/{entry['id']}/void")
    call("POST", f"/visits/{visit}/unsealings",
         {"locker": longest(0), "found_seal": longest(0), "goods": goods})
    for path, extra in [("losses", {}), ("transfers", {"to_visit_id": other})]:
        entry = call("POST", f"/visits/{visit}/{path}", {"goods": goods, **extra})
        call("POST", f"/entries/{entry['id']}/accept")
    call("POST", f"/visits/{visit}/declarations", {"goods": [ml(1)]}, expect=(409,))

    use_up_entries(visit, officer_id, officer, goods)
    seals = [locker["seal"] for locker in call("GET", f"/visits/{visit}/lockers")["lockers"]]
    assert seals == [longest(n) for n in [LOCKERS, *range(1, LOCKERS)]]

    lines = call("GET", f"/visits/{visit}/statement")["lines"]
    assert sum(line["should_remain"] for line in lines) == (ENTRIES - 4) * LINES * 1000000
    for path in ["/categories", "/entries", f"/entries?visit_id={visit}", f"/visits/{visit}/stays",
                 f"/stays/{stay}/allowance"]:
        call("GET", path)

    count = {"counted": [ml(0, n % CATEGORIES + 1) for n in range(LINES)], "seals": seals}
    call("POST", f"/visits/{visit}/clearance/preview", count)
    report = call("POST", f"/visits/{visit}/clearance", count)
    earned = sum(line["earned"] for line in report["lines"])
    assert report["duty"] == ((ENTRIES - 3) * LINES * 1000000 - earned) * 100
    assert call("GET", f"/visits/{visit}/clearance") == report


with serving():
    captain = call("POST", "/accounts", {"name": "ann", "role": "captain"})["id"]
    set_up_tables()
    many_callers(captain)
    largest_visit(captain)

for route, seconds in sorted(slowest.items()):
    print(f"{seconds:6.2f} s  {route}")
