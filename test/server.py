"""What the scripts share: starting the built server, and reaching it and its database."""
import contextlib, datetime, json, os, subprocess, sys, time, urllib.error, urllib.request

URL, ADMIN = os.environ["URL"], "the admin's token for the scripts"
slowest = {}


def call(method, path, body=None, expect=(200, 201), token=ADMIN):
    request = urllib.request.Request(
        URL + path, None if body is None else json.dumps(body).encode(), method=method,
        headers={"authorization": "Bearer " + token, "content-type": "application/json"})
    began = time.monotonic()
    try:
        reply = urllib.request.urlopen(request, timeout=60)
    except urllib.error.HTTPError as refusal:
        reply = refusal
    text = reply.read()
    route = method + " " + "/".join(":" if part[:1].isdigit() else part for part in path.split("/"))
    slowest[route] = max(slowest.get(route, 0), time.monotonic() - began)
    assert reply.status in expect, (route, reply.status, text)
    return json.loads(text or "null")


def sql(statements):
    """Runs them in one transaction, and returns the rows."""
    output = subprocess.check_output(
        ["psql", "-XqAt", "-c", statements, os.environ["DATABASE_URL"]], text=True)
    return [line.split("|") for line in output.splitlines()]


def enrol(role):
    account = call("POST", "/accounts", {"name": role, "role": role})["id"]
    return account, call("POST", f"/accounts/{account}/token")["token"]


def arrive(name, captain, departs_on="9999-12-31", **fields):
    return call("POST", "/visits", {
        "yacht": name, "registration": {"country": "CYM", "number": name},
        "captain_id": captain, "departs_on": departs_on, **fields})["id"]


def crew(name):
    """The body that declares a crew member, whose name is also their passport's number."""
    return {"name": name, "passport": {"country": "GBR", "number": name}, "capacity": "crew"}


def ml(quantity, category=1):
    return {"category_id": category, "count": quantity, "unit": "ml"}


def terms(daily):
    return {"crew": daily, "guest": daily, "child": 0, "duty_per_1000": 100000}


def add_categories(count, daily):
    """They're kept in ml, and their ids start at 1."""
    for n in range(count):
        call("POST", "/categories", {"name": f"c{n}", "base_unit": "ml", "terms": terms(daily)})


def pin_to_noon():
    """Puts the island where it's about noon, so that its day doesn't end during the run. Call this
    before `serving`. Returns the island's day."""
    now = datetime.datetime.now(datetime.timezone.utc)
    os.environ["TZ"] = f"ISL{now.hour - 12}"
    return now.date()


def wait_until_up():
    for _ in range(300):
        try:
            return urllib.request.urlopen(URL + "/healthz", timeout=5)
        except OSError:
            time.sleep(0.1)
    sys.exit("the server didn't start")


@contextlib.contextmanager
def serving():
    server = subprocess.Popen(
        [os.environ["PROGRAM"]], env={**os.environ, "ADMIN_TOKEN": ADMIN},
        stderr=open("server.log", "w"))
    try:
        wait_until_up()
        yield
    except BaseException:
        print("".join(open("server.log").readlines()[-20:]))
        raise
    finally:
        server.terminate()
        server.wait()
