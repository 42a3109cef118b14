#!/usr/bin/env python3
"""Eight officers seal their own yachts, then share eight numbers, and then all cut one seal."""
from concurrent.futures import ThreadPoolExecutor
from server import arrive, call, enrol, serving


def seal(visit, locker, number, found=None):
    """Returns the code of the refusal, if there is one."""
    body = {"locker": locker, "new_seal": number, "found_seal": found}
    return call("POST", f"/visits/{visit}/sealings", body, expect=(201, 409)).get("code")


def seal_own(visit):
    return [seal(visit, f"own{n}", f"{visit}/{n}") for n in range(10)]


with serving(), ThreadPoolExecutor(8) as pool:
    captain, _ = enrol("captain")
    visits = [arrive(f"yacht{n}", captain) for n in range(8)]
    assert list(pool.map(seal_own, visits)) == [[None] * 10] * 8

    for n in range(8):
        codes = list(pool.map(lambda visit: seal(visit, f"shared{n}", f"D-{n}"), visits))
        assert codes.count(None) == 1 and codes.count("seal_used") == 7, codes

    tern = visits[0]
    codes = list(pool.map(lambda n: seal(tern, "own0", f"E-{n}", found=f"{tern}/0"), range(8)))
    assert codes.count(None) == 1 and codes.count("wrong_seal") == 7, codes
