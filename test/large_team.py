#!/usr/bin/env python3
"""Fills the built server with a team far larger than a standup, and checks its answers.

Forty people have seven tasks each, all in one chain, which a last wait closes into one circle.
The admin then waits on that from outside it, and then on every task in it. Last, the others add
thousands of waits at random. Then every task is offered to one person, and one is handed over.
An admin who has sent thousands of invitations is disabled while those offers stand.
"""
import json, os, random, re, subprocess, time, timeit, urllib.error, urllib.request

PEOPLE, TASKS_EACH = 40, 7
INVITATIONS = int(os.environ.get("INVITATIONS", 2000))
REFRESH_SECONDS = 2  # An open page may run a query this often, so a slower one never catches up.
URL, PASSWORD = os.environ["URL"], "a-long-enough-password"


def post(path, arguments, cookie=""):
    headers = {"content-type": "application/json", "origin": URL, "cookie": cookie}
    request = urllib.request.Request(f"{URL}/_calls/{path}", json.dumps(arguments).encode(), headers)
    try:
        return urllib.request.urlopen(request, timeout=30)
    except urllib.error.HTTPError as refusal:
        raise SystemExit(f"{path} got {refusal.code}: {refusal.read().decode()}")


def call(cookie, path, **arguments):
    return json.loads(post(path, arguments, cookie).read() or "null")


def least_seconds(cookie, path, **arguments):
    return min(timeit.repeat(lambda: post(path, arguments, cookie).read(), number=1, repeat=3))


def eventually(attempt):
    for _ in range(3000):
        try:
            return attempt()
        except (OSError, IndexError):
            time.sleep(0.01)
    return attempt()


def sign_in(email):
    reply = post("account/sign_in", {"email": email, "password": PASSWORD})
    return "; ".join(line.split(";")[0] for line in reply.headers.get_all("set-cookie"))


def invite(admin, number):
    email = f"person{number}@example.com"
    call(admin, "people/invite", name=f"Person {number}", email=email, role="engineer")
    code = eventually(lambda: re.findall(r"/reset#([\w-]+)", open("server.log").read())[number])
    call("", "reset/set_password", code=code, password=PASSWORD)
    return sign_in(email)


def check():
    admin = eventually(lambda: sign_in("admin@example.com"))
    owners = [invite(admin, number) for number in range(PEOPLE)] * TASKS_EACH
    ids = [call(owner, "my_tasks/add", title="x" * 100) for owner in owners]

    def add_wait(at, awaited):
        call(owners[at], "my_waits/add", waiting_id=ids[at], awaited_id=ids[awaited], reason="y" * 200)

    def check_queries_keep_up(shape):
        times = {"overview/whole": least_seconds(admin, "overview/whole")}
        times["overview/focus"] = least_seconds(admin, "overview/focus", id=ids[0])
        times["offers/for_leads"] = least_seconds(admin, "offers/for_leads")
        for path in ["morning/mine", "team/desks", "team/teammates_tasks", "team_waits/by_task"]:
            times[path] = max(least_seconds(reader, path) for reader in [admin, owners[0]])
        slowest = max(times, key=times.get)
        print(f"With {shape}, {slowest} took {times[slowest]:.2f} s")
        assert times[slowest] < REFRESH_SECONDS

    for at in range(1, len(ids)):
        add_wait(at, at - 1)
    [top] = call(admin, "overview/whole")["ranking"]
    assert top["card"]["id"] == ids[0] and len(top["people"]) == PEOPLE
    assert len(call(owners[0], "morning/mine")["teammates_behind"]) == PEOPLE - 1
    check_queries_keep_up("one chain")

    add_wait(0, -1)
    for answer in [call(admin, "overview/whole"), call(owners[0], "morning/mine")]:
        [circle] = answer["circles"]
        assert sorted(member["card"]["id"] for member in circle["members"]) == sorted(ids)
        assert len(circle["people"]) == PEOPLE

    audit = call(admin, "my_tasks/add", title="Audit")
    call(admin, "my_waits/add", waiting_id=audit, awaited_id=ids[0], reason="")
    [circle] = call(admin, "morning/mine")["circles"]
    assert len(circle["members"]) == len(ids) and circle.get("people") is None
    check_queries_keep_up("one circle")

    for _ in range(TASKS_EACH - 1):
        review = call(admin, "my_tasks/add", title="Review")
        for awaited in ids:
            call(admin, "my_waits/add", waiting_id=review, awaited_id=awaited, reason="")
    check_queries_keep_up("someone waiting on every task")
    morning, overview = least_seconds(admin, "morning/mine"), least_seconds(admin, "overview/whole")
    assert morning < 10 * overview, f"a morning took {morning:.2f} s, and Overview {overview:.2f} s"

    dice = random.Random(1)
    for at, owner in enumerate(owners):
        steps = [step for step in range(2, len(ids)) if owners[at - step] != owner]
        for step in dice.sample(steps, 8):
            add_wait(at, at - step)
    check_queries_keep_up("a tangle")
    on_team = call(admin, "team_waits/by_task")
    assert all(len(task["lines"]) == 3 for task in on_team if task["task_id"] != audit)
    counted = sum(len(task["lines"]) + task["more"] for task in on_team)
    assert counted == len(call(admin, "overview/whole")["links"])

    first_id = call(owners[0], "account/me")["id"]
    for owner in owners[1:PEOPLE]:
        for task in call(owner, "morning/mine")["tasks"]:
            call(owner, "offers/make", seen=task["handover"]["version"], recipient_id=first_id)
    check_queries_keep_up("every task on offer")

    call(owners[0], "my_tasks/finish", seen=call(owners[0], "morning/mine")["tasks"][0]["own"])
    offers = call(owners[0], "morning/mine")["offers"]
    assert len(offers) == len(ids) - TASKS_EACH
    links = call(admin, "overview/whole")["links"]
    call(owners[0], "offers/accept", seen=offers[0]["version"])
    after = call(admin, "overview/whole")["links"]
    assert sorted(map(json.dumps, after)) == sorted(map(json.dumps, links))

    def first_access():
        return next(it["access"] for it in call(admin, "people/list") if it["id"] == first_id)

    call(admin, "people/set_role", seen=first_access(), role="admin")
    guests = [f"Guest {number:05}" for number in range(INVITATIONS)]
    for number, name in enumerate(guests):
        call(owners[0], "people/invite", name=name, email=f"guest{number}@example.com", role="admin")
    seen, start = first_access(), time.monotonic()
    assert call(admin, "people/set_disabled", seen=seen, is_disabled=True) == guests
    print(f"Withdrawing {INVITATIONS} invitations took {time.monotonic() - start:.2f} s")
    assert len(call(admin, "people/list")) == 1 + PEOPLE
    assert [left.get("offer") for left in call(admin, "offers/for_leads")] == [None] * TASKS_EACH


settings = {"ADMIN_EMAIL": "admin@example.com", "ADMIN_PASSWORD": PASSWORD, "SMTP": "log"}
with open("server.log", "w") as log:
    server = subprocess.Popen([os.environ["PROGRAM"]], env=os.environ | settings, stdout=log, stderr=log)
    try:
        check()
    finally:
        server.terminate()
        server.wait()
