#!/usr/bin/env python3
"""Imports 1,000 workers through the built server, and then gives each the longest roster there is.

The sheets are written, and the download is read, by Python's csv.
"""
import csv, io, re, tempfile, time
from datetime import date, timedelta

from built_server import PORT, wait_for, with_server

COLUMNS = ["Name", "Email", "Rotation", "Fly-in", "Leave", "Extra nights", "Last night"]
WORKERS = 1000


def day(number):
    return str(date(2027, 3, 1) + timedelta(days=number))


def stretches(first, count):
    return "; ".join(f"{day(first + 10 * n)} to {day(first + 10 * n + 2)}" for n in range(count))


def person(n):
    """A name and an address that are about as long as they can be."""
    return [f"{n:04}, \"{'𝒲' * 92}\"", f"worker{n:058}@{'.'.join(['a' * 60] * 3)}.com"]


def usual_row(n):
    rotations = "14 in, 7 away; 5 in, 2 away, 4 in, 3 away"
    return person(n) + [rotations, f"{day(n % 21)}; {day(100)}", stretches(n % 9, 5), "", ""]


def longest_row(n, start):
    rotations = "; ".join([", ".join([f"{100 + n % 200} in, 365 away"] * 4)] * 20)
    fly_ins = "; ".join(day(start + 30 * i) for i in range(20))
    return person(n) + [rotations, fly_ins, stretches(start, 60), stretches(start + 5, 40), day(900)]


def as_csv(rows):
    text = io.StringIO()
    csv.writer(text).writerows([COLUMNS] + rows)
    return text.getvalue()


def import_rows(admin, rows, step):
    """Checks that each row takes this step, and confirms the preview."""
    started = time.monotonic()
    plan = admin.call("spreadsheet/preview", text=as_csv(rows))["ready"]["plan"]
    previewed = time.monotonic()
    assert [list(line["step"]) for line in plan] == [[step]] * len(rows)
    admin.call("spreadsheet/confirm", plan=plan)
    print(f"{step}: previewing took {previewed - started:.2f} s, and saving {time.monotonic() - previewed:.2f} s")


def check_download(admin, rows):
    text = admin.call("spreadsheet/download").removeprefix("\ufeff")
    assert list(csv.reader(io.StringIO(text))) == [COLUMNS] + rows + [["Admin", "admin@example.com"] + [""] * 5]


def first_import(admin):
    rows = [usual_row(n) for n in range(WORKERS + 1)]
    assert "up to 1,000 people" in str(admin.call("spreadsheet/preview", text=as_csv(rows))["stopped"])
    import_rows(admin, rows[:WORKERS], "invite")


def after_restart(admin, log_path):
    def invited():
        with open(log_path) as log:
            return sorted(re.findall(r"(worker\d+@[\w.]+).*?/reset#[\w-]+", log.read(), re.S))

    addresses = [person(n)[1] for n in range(WORKERS)]
    wait_for("the invitations", lambda: len(invited()) >= WORKERS)
    check_download(admin, [usual_row(n) for n in range(WORKERS)])

    # A spreadsheet may save thousands of empty columns, or a million empty rows.
    padded = as_csv([usual_row(n) for n in range(WORKERS)]).replace("\r\n", "," * 16_000 + "\r\n") + ",,,\r\n" * 1_000_000
    assert len(admin.call("spreadsheet/preview", text=padded)["ready"]["plan"]) == WORKERS

    for start, step in [(0, "change"), (1, "change"), (1, "keep")]:
        rows = [longest_row(n, start) for n in range(WORKERS)]
        import_rows(admin, rows, step)
        check_download(admin, rows)
    assert invited() == addresses


with tempfile.TemporaryDirectory() as folder:
    # Nothing listens at this relay's port, so every invitation is still unsent when the server is killed.
    relay = {"SMTP": f"127.0.0.1:{PORT + 1}", "MAIL_FROM": "app@example.com", "SITE_URL": "https://app.example"}
    with_server(folder, first_import, **relay)
    with_server(folder, lambda admin: after_restart(admin, f"{folder}/log"))
