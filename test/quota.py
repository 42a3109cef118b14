#!/usr/bin/env python3
"""Has one supplier fill their quota of amounts for a visit."""
from server import add_categories, arrive, call, enrol, ml, serving, slowest, sql

CATEGORIES = 200


def deliver(token, visit, categories, status=201):
    body = {"goods": [ml(1, category) for category in categories]}
    return call("POST", f"/visits/{visit}/deliveries", body, expect=(status,), token=token)


with serving():
    add_categories(CATEGORIES, daily=1000)
    (captain, _), (_, sam), (_, sue) = enrol("captain"), enrol("supplier"), enrol("supplier")
    tern, skua = arrive("tern", captain), arrive("skua", captain)

    for size in [CATEGORIES] * 99 + [CATEGORIES - 1]:
        deliver(sam, tern, range(1, size + 1))

    before = call("GET", f"/visits/{tern}/statement")["lines"]
    assert deliver(sam, tern, [1, 2], 409)["code"] == "over_quota"
    assert call("GET", f"/visits/{tern}/statement")["lines"] == before
    assert sql("select count(*) from entry") == [["100"]]

    deliver(sam, tern, [1, 1])
    assert deliver(sam, tern, [1], 409)["code"] == "over_quota"
    deliver(sue, tern, [1, 2])
    deliver(sam, skua, [1, 2])

print(f"The slowest delivery took {slowest['POST /visits/:/deliveries']:.2f} s")
