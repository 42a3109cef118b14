#!/usr/bin/env python3
"""Lists a port of 300 yachts."""
from server import add_categories, arrive, call, crew, enrol, ml, serving, slowest

YACHTS, CREW, CATEGORIES = 300, 8, 10


def add_yacht(name, captain):
    visit = arrive(name, captain)
    for n in range(CREW):
        call("POST", f"/visits/{visit}/stays", crew(f"{name}p{n}"))
    goods = [ml(9000, n + 1) for n in range(CATEGORIES)]
    call("POST", f"/visits/{visit}/declarations", {"goods": goods})
    call("POST", f"/visits/{visit}/unsealings", {"locker": "aft", "goods": goods})
    return visit


def pages(query):
    found = [call("GET", f"/in-port?{query}")]
    while found[-1].get("next"):
        found.append(call("GET", f"/in-port?{query}&after={found[-1]['next']}"))
    return [page["items"] for page in found]


with serving():
    add_categories(CATEGORIES, daily=500)
    captain, _ = enrol("captain")
    visits = [add_yacht(f"y{n}", captain) for n in range(YACHTS)]

    # The last yacht's crew sign off after one day, so they earn 4,000 ml of the 9,000.
    for stay in call("GET", f"/visits/{visits[-1]}/stays")["items"]:
        call("PUT", f"/stays/{stay['id']}/last-day", {"last_day": stay["first_day"]})

    for query in ["limit=100", "due_by=9999-12-31"]:
        listed = pages(query)
        assert [len(page) for page in listed] == [100] * 3
        yachts = sum(listed, [])
        assert [yacht["id"] for yacht in yachts] == visits
        assert [yacht["overdrawn"] for yacht in yachts] == [False] * (YACHTS - 1) + [True]

seconds = max(taken for route, taken in slowest.items() if route.startswith("GET /in-port"))
print(f"The slowest page took {seconds:.2f} s")
