#!/usr/bin/env python3
"""Runs a camp of 1,000 workers through the built server, with a question that covers 366 nights.

Every weight is compared with one that's worked out here.
"""
import json, os, random, re, subprocess, tempfile, time, urllib.request, uuid
from datetime import date, timedelta

URL = os.environ["URL"]
WORKERS, VOTERS, PASSWORD = 1000, 12, "red-dirt-and-spinifex"
FIRST = date.today() + timedelta(days=10)
NIGHTS = [FIRST + timedelta(days=n) for n in range(366)]


class Client:
    def __init__(self, email=None):
        self.cookie = ""
        if email:
            self.call("account/sign_in", email=email, password=PASSWORD)

    def call(self, export, **arguments):
        headers = {
            "content-type": "application/json",
            "cookie": self.cookie,
            "idempotency-key": str(uuid.uuid4()),
            "origin": URL,
        }
        request = urllib.request.Request(f"{URL}/_calls/{export}", json.dumps(arguments).encode(), headers)
        with urllib.request.urlopen(request, timeout=60) as reply:
            self.cookie = reply.headers.get("set-cookie", self.cookie).split(";")[0]
            return json.load(reply)


def wait_for(what, attempt):
    for _ in range(600):
        try:
            if found := attempt():
                return found
        except OSError:
            pass
        time.sleep(0.1)
    raise SystemExit(f"gave up waiting for {what}")


def random_roster(rng):
    """Returns a roster, and how many of the question's nights it has."""
    nights_in, nights_away = rng.choice([(14, 7), (7, 7), (21, 7), (4, 3)])
    fly_in = FIRST + timedelta(days=rng.randrange(-400, 60))
    leave = rng.sample(NIGHTS, rng.choice([0, 2, 5, 100]))
    in_camp = {
        fly_in + timedelta(days=swing * (nights_in + nights_away) + night)
        for swing in range(120)
        for night in range(nights_in)
    }
    swing = {"nights_in": nights_in, "nights_away": nights_away}
    roster = {
        "rotations": [{"id": 0, "fly_in": str(fly_in), "swings": [swing]}],
        "changes": [
            {"id": n, "kind": "leave", "dates": {"first": str(day), "last": str(day)}}
            for n, day in enumerate(leave)
        ],
    }
    return roster, len(in_camp.intersection(NIGHTS).difference(leave))


def record_rosters(admin):
    """Returns each worker's expected weight, by name."""
    for n in range(WORKERS):
        admin.call("people/invite", name=f"worker{n}", email=f"worker{n}@example.com", role="worker")
    rng, weights = random.Random(1), {}
    for worker in admin.call("rosters/everyone"):
        if worker["name"] != "Admin":
            roster, weights[worker["name"]] = random_roster(rng)
            admin.call("rosters/save", id=worker["id"], change={"was": worker["roster"], "now": roster})
    return weights


def open_question(admin):
    question_id = admin.call("drafts/add", wording={
        "title": "Which caterer?",
        "options": [{"id": n, "text": f"Caterer {n}"} for n in range(8)],
        "dates": {"first": str(NIGHTS[0]), "last": str(NIGHTS[-1])},
        "closing_day": str(FIRST),
        "closing_time": "20:00",
    })
    started = time.monotonic()
    admin.call("opening/open", seen=admin.call("opening/preview", id=question_id)["plan"])
    print(f"previewing and opening took {time.monotonic() - started:.2f} s")
    return question_id


def accept_invitation(name, log_path):
    link = re.compile(rf"{name}@example\.com.*?/reset#([\w-]+)", re.S)
    code = wait_for("an invitation", lambda: link.search(open(log_path).read())).group(1)
    Client().call("reset/set_password", code=code, password=PASSWORD)
    return Client(f"{name}@example.com")


def check_camp(log_path):
    wait_for("the server", lambda: urllib.request.urlopen(f"{URL}/healthz"))
    admin = Client("admin@example.com")
    weights = record_rosters(admin)
    question_id = open_question(admin)
    roll = admin.call("questions/roll", id=question_id)
    assert {line["name"]: line["nights"] for line in roll} == weights

    for n in range(VOTERS):
        voter = accept_invitation(f"worker{n}", log_path)
        voter.call("voting/cast", question_id=question_id, choice=n % 8)
        question = voter.call("questions/one", id=question_id)
        assert (question["mine"]["nights"], question["turnout"]) == (weights[f"worker{n}"], n + 1)


with tempfile.TemporaryDirectory() as folder, open(f"{folder}/log", "w") as log:
    settings = {"ADMIN_EMAIL": "admin@example.com", "ADMIN_PASSWORD": PASSWORD, "DATA": f"{folder}/data", "SMTP": "log"}
    server = subprocess.Popen([os.environ["PROGRAM"]], env=os.environ | settings, stdout=log, stderr=log)
    try:
        check_camp(log.name)
    finally:
        server.kill()
        server.wait()
