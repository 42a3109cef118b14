#!/usr/bin/env python3
"""Checks that today's work doesn't read through other people's past records."""
import functools, itertools, time
from server import add_categories, arrive, call, crew, enrol, ml, serving, sql

PAST_VISITS = 50000
TABLES = ["visit", "stay", "entry", "entry_amount", "stock", "assessment"]

# Postgres may change a statement's plan after its fifth use on a connection.
ROUNDS = 8
names = (f"n{n}" for n in itertools.count())


def add_history(supplier):
    """Adds cleared visits, each with its own captain. The rules would refuse those."""
    sql(";".join(f"alter table {table} disable trigger user" for table in TABLES))
    sql(f"""
        insert into account (name, role)
        select 'past', 'captain' from generate_series(1, {PAST_VISITS});
        insert into visit
          (yacht, country, number, captain_id, arrived_on, departs_on, is_cleared, cleared_by)
        select 'past', 'CYM', id, id, '2020-01-01', '2020-01-01', true, 1 from account where name = 'past';
        insert into stay (visit_id, name, country, number, capacity, first_day, last_day)
        select id, 'past', 'GBR', id, 'crew', arrived_on, departs_on from visit;
        insert into entry (kind, status, visit_id, note, recorded_by)
        select kind, 'accepted', id, '', author from visit,
          lateral (values ('declaration', captain_id), ('delivery', {supplier})) made (kind, author);
        insert into entry_amount select id, 1, 10 from entry;
        insert into entry (kind, status, visit_id, locker, new_seal, unsealed_on, note, recorded_by)
        select 'sealing', 'accepted', id, 'aft', 'past ' || id, arrived_on, '', 1 from visit;
        insert into stock select id, 1, 10, 10, 0, 0, 0, 0 from visit;
        insert into assessment select id, 1, 20, 20, 0, 1000, 20, 0, 100000, 0 from visit;
        analyze account, {", ".join(TABLES)}""")
    sql(";".join(f"alter table {table} enable trigger user" for table in TABLES))


def rows_read():
    """Counts by table. A connection has reported all of its reads by the time that it's gone."""
    others = "select 1 from pg_stat_activity where datname = current_database() " \
        "and backend_type = 'client backend' and pid <> pg_backend_pid()"
    for _ in range(300):
        if not sql(others):
            break
        time.sleep(0.1)

    return {table: int(count) for table, count in sql("""
        select relname, seq_tup_read + (
          select coalesce(sum(idx_tup_read), 0) from pg_stat_user_indexes i where i.relid = t.relid)
        from pg_stat_user_tables t""")}


def one_visit():
    """Uses each route that reaches a visit's records, as each role that can."""
    goods = {"goods": [ml(10), ml(10, 2)]}
    count = {"counted": goods["goods"]}
    visit, other = arrive(next(names), captain_id), arrive(next(names), captain_id)
    path = f"/visits/{visit}"
    call("POST", path + "/deliveries", goods, token=supplier)

    for token in [captain, officer]:
        send = functools.partial(call, token=token)
        call("PUT", path + "/captain", {"captain_id": captain_id}, token=officer)
        call("PUT", path + "/arrival", {"arrived_on": "2020-01-01"}, token=officer)
        send("PUT", path + "/departure", {"departs_on": "9000-01-01"})
        people = [crew(next(names)) for _ in range(3)]
        stay, moved, cancelled = [
            "/stays/%d" % send("POST", path + "/stays", person)["id"] for person in people]
        send("POST", path + "/stays", people[0], expect=(409,))
        send("PUT", stay + "/last-day", {"last_day": "9000-01-01"})
        call("POST", moved + "/transfer", {"to_visit_id": other}, token=officer)
        send("DELETE", cancelled, expect=(204,))

        send("POST", path + "/declarations", goods)
        for kind, body in [("/losses", goods), ("/transfers", {"to_visit_id": other, **goods})]:
            accepted, rejected, _ = [
                "/entries/%d" % send("POST", path + kind, body)["id"] for _ in range(3)]
            call("POST", accepted + "/accept", token=officer)
            call("POST", accepted + "/void", token=officer)
            send("POST", rejected + "/reject")

        call("POST", path + "/unsealings", {"locker": "aft", **goods}, token=officer)
        send("GET", path + "/lockers")
        send("POST", path + "/clearance/preview", count)
        for page in [path, path + "/stays", path + "/statement", stay + "/allowance", "/visits?limit=5"]:
            send("GET", page)
        send("GET", "/in-port?limit=5&due_by=9999-12-31")

    call("POST", path + "/sealings", {"locker": "aft", "new_seal": "PAST-9"}, (409,), officer)
    sealing = {"locker": "aft", "new_seal": next(names), "breach": True, **goods}
    sealed = call("POST", path + "/sealings", sealing, token=officer)
    call("POST", f"/entries/{sealed['id']}/void", token=officer)

    for token in [captain, officer, supplier]:
        call("GET", "/in-port?limit=5", token=token)
        for yacht, status in itertools.product(["", visit], ["", "pending", "accepted", "voided"]):
            call("GET", f"/entries?limit=5&visit_id={yacht}&status={status}", token=token)

    for entry in call("GET", f"/entries?visit_id={visit}&status=pending", token=officer)["items"]:
        call("POST", f"/entries/{entry['id']}/reject", token=officer)
    for each in [visit, other]:
        call("POST", f"/visits/{each}/clearance", count, token=officer)
        for token in [captain, officer]:
            call("GET", f"/visits/{each}/clearance", token=token)


with serving():
    add_categories(2, daily=1000)
    (captain_id, captain), (_, officer) = enrol("captain"), enrol("officer")
    (_, supplier), (past_supplier_id, _) = enrol("supplier"), enrol("supplier")

add_history(past_supplier_id)
before = rows_read()
with serving():
    for _ in range(ROUNDS):
        one_visit()

# All of that together reads fewer rows of a table than one pass through its history would.
read = {table: count - before[table] for table, count in rows_read().items() if table in TABLES}
print(read)
assert all(count < PAST_VISITS for count in read.values()), read
