#!/usr/bin/env python3
"""Runs a camp of 1,000 workers through the built server, from their rosters to a result.

They all share one IP address, and ask for links, choose passwords and sign in 250 at a time.

Each question covers 366 nights. Every weight and every total is compared with one that's worked out
here, by writing each roster out on a calendar.
"""
import itertools, random, re, tempfile, time
from concurrent.futures import ThreadPoolExecutor
from datetime import date, datetime, timedelta, timezone

from built_server import PASSWORD, Client, wait_for, with_server

WORKERS, OPTIONS = 1000, 8
FIRST = date.today() + timedelta(days=10)
PERTH = timezone(timedelta(hours=8))


def day(number):
    """Days are numbered from the question's first night."""
    return str(FIRST + timedelta(days=number))


def in_parallel(function, items, at_once=4):
    with ThreadPoolExecutor(at_once) as pool:
        return list(pool.map(function, items))


def random_roster(rng):
    """Returns a roster, and how many of the question's nights it has."""
    roster, in_camp = {"rotations": [], "changes": []}, set()
    for fly_in in sorted(rng.sample(range(-400, 400), rng.choice([0, 1, 1, 2, 3, 20]))):
        swings = [
            (rng.choice([1, 4, 7, 14, 21, 365]), rng.choice([0, 2, 3, 7, 14, 365]))
            for _ in range(rng.randint(1, 4))
        ]
        cycle = [is_in for inside, away in swings for is_in in [True] * inside + [False] * away]
        in_camp = {night for night in in_camp if night < fly_in}
        in_camp.update(itertools.compress(range(fly_in, 366), itertools.cycle(cycle)))
        roster["rotations"].append({
            "id": fly_in,
            "fly_in": day(fly_in),
            "swings": [{"nights_in": inside, "nights_away": away} for inside, away in swings],
        })

    # A blank roster would leave its worker off the roll.
    on_leave = set()
    for n in range(rng.choice([0, 2, 5, 100] if roster["rotations"] else [1, 5])):
        kind, first = rng.choice(["leave", "extra"]), rng.randrange(-10, 376)
        last = first + rng.choice([0, 0, 1, 6, 20])
        (on_leave if kind == "leave" else in_camp).update(range(first, last + 1))
        roster["changes"].append({"id": n, "kind": kind, "dates": {"first": day(first), "last": day(last)}})

    last_night = 365
    if rng.random() < 0.3:
        last_night = rng.choice([-1, 0, 364, 365, 366] + rng.sample(range(366), 10))
        roster["last_night"] = day(last_night)
    return roster, sum(0 <= night <= min(last_night, 365) for night in in_camp - on_leave)


def record_rosters(admin, rng):
    """Gives every worker a new roster, and returns the weights that those give, by name."""
    weights = {}
    for worker in sorted(admin.call("rosters/everyone"), key=lambda it: it["name"]):
        if worker["name"] != "Admin":
            roster, weights[worker["name"]] = random_roster(rng)
            admin.call("rosters/save", id=worker["id"], change={"was": worker["roster"], "now": roster})
    return weights


def open_question(admin, weights, open_for):
    closing = datetime.now(PERTH) + open_for
    question_id = admin.call("drafts/add", wording={
        "title": "Which caterer?",
        "options": [{"id": n, "text": f"Caterer {n}"} for n in range(OPTIONS)],
        "dates": {"first": day(0), "last": day(365)},
        "closing_day": str(closing.date()),
        "closing_time": f"{closing:%H:%M:%S}",
    })
    started = time.monotonic()
    admin.call("opening/open", seen=admin.call("opening/preview", id=question_id)["plan"])
    print(f"previewing and opening took {time.monotonic() - started:.2f} s")
    roll = admin.call("questions/roll", id=question_id)
    assert sorted((line["name"], line["nights"]) for line in roll) == sorted(weights.items())
    return question_id


def invite_workers(admin, log_path):
    """Returns a client for each worker, by name. Each ignores their invitation, and asks for a new link."""
    names = [f"worker{n}" for n in range(WORKERS)]
    for name in names:
        admin.call("people/invite", name=name, email=f"{name}@example.com", role="worker")

    def newest_codes(mails_each):
        with open(log_path) as log:
            mailed = re.findall(r"(worker\d+)@example\.com.*?/reset#([\w-]+)", log.read(), re.S)
        return len(mailed) == WORKERS * mails_each and dict(mailed)

    clients = [Client() for _ in names]

    def ask_three_times(n):
        for _ in range(3):
            clients[n].call("reset/send_link", email=f"{names[n]}@example.com")

    def accept(n):
        clients[n].call("reset/set_password", code=codes[names[n]], password=PASSWORD)
        return clients[n].sign_in(names[n])

    wait_for("the invitations", lambda: newest_codes(1))
    in_parallel(ask_three_times, range(WORKERS), at_once=250)
    codes = wait_for("one new link each", lambda: newest_codes(2))
    return dict(zip(names, in_parallel(accept, range(WORKERS), at_once=250)))


def vote(workers, question_id, choices):
    def cast(name):
        status, body = workers[name].try_to_vote(question_id, choices[name])
        assert status == 200, (status, body)

    in_parallel(cast, choices)


def check_result(reader, question_id, weights, choices):
    chosen_by = [[name for name in choices if choices[name] == option] for option in range(OPTIONS)]
    totals = [{"nights": sum(weights[name] for name in names), "heads": len(names)} for names in chosen_by]
    started = time.monotonic()
    question = reader.call("questions/one", id=question_id)
    print(f"counting took {(time.monotonic() - started) * 1000:.1f} ms")
    assert question["stage"] == {"counted": totals}, (question["stage"], totals)
    assert (question["roll_size"], question["turnout"]) == (WORKERS, len(choices))
    assert question in reader.call("questions/list", wanted_page=1)["past"]


def remind(admin, workers, question_id, weights, log_path, rng):
    """400 workers vote, and just the other 600 are reminded, each with their own weight."""
    voted = rng.sample(list(workers)[:-1], 400)  # count_early needs the last not to have voted.
    vote(workers, question_id, {name: rng.randrange(OPTIONS) for name in voted})
    started = time.monotonic()
    admin.call("reminders/send", id=question_id)
    answered = time.monotonic() - started
    latest = admin.call("reminders/latest", id=question_id)
    assert answered < 5 and (latest["people"], latest["is_exact"]) == (600, True), (answered, latest)
    assert admin.try_call("reminders/send", id=question_id)[0] == 400

    def reminded():
        with open(log_path) as log:
            mailed = re.findall(r"(worker\d+)@example\.com[^@]*?Reminder: [^@]*?weighs (\d+) night", log.read())
        return sorted((name, int(nights)) for name, nights in mailed)

    wait_for("the reminders", lambda: len(reminded()) >= 600)
    print(f"reminding took {answered:.2f} s, and mailing {time.monotonic() - started:.2f} s")
    time.sleep(1)  # for any mail too many
    assert reminded() == sorted((name, nights) for name, nights in weights.items() if name not in voted)


def count_early(admin, workers, question_id, weights, rng):
    """Everyone votes, and some change their minds. Returns their final choices."""
    *others, last = workers
    choices = {name: rng.randrange(OPTIONS) for name in others}
    vote(workers, question_id, choices)
    assert admin.try_call("ending/count_now", id=question_id)[0] == 400
    assert admin.call("questions/one", id=question_id)["stage"] == "open"

    later = {name: rng.randrange(OPTIONS) for name in rng.sample(others, 200) + [last]}
    vote(workers, question_id, later)
    choices.update(later)
    for name in rng.sample(others, 50):
        mine = workers[name].call("questions/one", id=question_id)["mine"]
        assert (mine["nights"], mine["choice"]) == (weights[name], choices[name])
    admin.call("ending/count_now", id=question_id)
    return choices


def count_on_time(admin, workers, question_id):
    """Most workers go on changing their votes until they're refused. Returns the choices that were taken."""
    choices, names = {}, list(workers)

    def keep_voting(first):
        rng = random.Random(first)
        for name in itertools.cycle(names[first:900:4]):
            choice = rng.randrange(OPTIONS)
            status, body = workers[name].try_to_vote(question_id, choice)
            if status != 200:
                assert b"Voting has closed." in body, (status, body)
                return
            choices[name] = choice
            time.sleep(0.005)

    in_parallel(keep_voting, range(4))
    assert choices
    wait_for("the result", lambda: admin.call("questions/one", id=question_id)["stage"] != "open")
    return choices


def hold_polls(admin, log_path):
    """Returns the id, the weights and the choices of each question that has been counted."""
    rng, workers = random.Random(1), invite_workers(admin, log_path)
    weights = record_rosters(admin, rng)
    first_id = open_question(admin, weights, timedelta(days=1))

    # Replacing every roster changes the second question's weights, and none of the first's.
    new_weights = record_rosters(admin, rng)
    remind(admin, workers, first_id, weights, log_path, rng)
    polls = [(first_id, weights, count_early(admin, workers, first_id, weights, rng))]
    second_id = open_question(admin, new_weights, timedelta(seconds=12))
    polls.append((second_id, new_weights, count_on_time(admin, workers, second_id)))
    for poll in polls:
        check_result(workers["worker0"], *poll)
    return polls


with tempfile.TemporaryDirectory() as folder:
    polls = with_server(folder, lambda admin: hold_polls(admin, f"{folder}/log"))
    with_server(folder, lambda admin: [check_result(admin, *poll) for poll in polls])
