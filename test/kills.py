#!/usr/bin/env python3
"""Kills real processes at random while they edit and migrate, and checks every record afterward."""
import csv
import io
import os
import random
import subprocess
import threading
from concurrent.futures import ThreadPoolExecutor

PROGRAM = os.environ["PROGRAM"]
RECORDS = 3000
WRITERS = 3
KILLED = -9


def run(*arguments, stdin=None):
    command = [PROGRAM, "db", *arguments]
    return subprocess.run(command, input=stdin, stdout=subprocess.PIPE, text=True, check=True).stdout


def run_or_kill(seconds, *arguments):
    """Returns whether the command was acknowledged before it was killed."""
    process = subprocess.Popen([PROGRAM, "db", *arguments], stdout=subprocess.DEVNULL)
    try:
        process.wait(seconds)
    except subprocess.TimeoutExpired:
        process.kill()
    assert process.wait() in (0, KILLED), (arguments, process.returncode)
    return process.returncode == 0


def keep_editing(writer, possible, stop):
    """Each writer has its own records. `possible` has the amounts that each may now hold."""
    acknowledged = 0
    while not stop.is_set() or acknowledged < 5:
        record = f"A{random.randrange(writer, RECORDS, WRITERS * 50)}"
        amount = random.randrange(10**6)
        patience = random.choice([random.uniform(0, 0.01), 60])
        if run_or_kill(patience, "put", record, f"amount={amount}"):
            possible[record].clear()
            acknowledged += 1
        possible[record].add(amount)


def migrate_under_fire(possible, kind, ending):
    stop = threading.Event()
    with ThreadPoolExecutor(WRITERS) as pool:
        writers = [pool.submit(keep_editing, writer, possible, stop) for writer in range(WRITERS)]
        try:
            run("migrate", "retype", f"amount:{kind}")
            for _ in range(15):
                run_or_kill(random.uniform(0, 0.08), "migrate", "run", "--batch=40", "--no-switch")
                run_or_kill(random.uniform(0, 0.01), "compact")
            run_or_kill(random.uniform(0, 0.01), "migrate", ending)
            run("migrate", ending)
        finally:
            stop.set()
        for writer in writers:
            writer.result()


def check(possible, cents):
    rows = list(csv.DictReader(io.StringIO(run("list"))))
    assert sorted(row["id"] for row in rows) == sorted(possible)
    for row in rows:
        assert row["amount"] in {f"{amount}{cents}" for amount in possible[row["id"]]}, row


def correct_under_fire():
    """Kills corrections, backfill and compactions, and then compares a review with the switch."""
    run("migrate", "retype", "amount:text")
    rows = csv.DictReader(io.StringIO(run("list")))
    possible = {row["id"]: {row["amount"]} for row in rows}
    for attempt in range(30):
        record, text = f"A{random.randrange(10)}", f"by hand {attempt}"
        patience = random.choice([random.uniform(0, 0.01), 60])
        if run_or_kill(patience, "migrate", "correct", record, f"amount={text}"):
            possible[record].clear()
        possible[record].add(text)
        run_or_kill(random.uniform(0, 0.03), "migrate", "run", "--batch=40", "--no-switch")
        run_or_kill(random.uniform(0, 0.01), "compact")
    review = list(csv.DictReader(io.StringIO(run("migrate", "review"))))
    run("migrate", "run")
    check(possible, "")
    check({row["id"]: {row["new:amount"]} for row in review}, "")


def main():
    possible = {f"A{number}": {number} for number in range(RECORDS)}
    run("init", "amount:text")
    run("import", "-", stdin="id,amount\n" + "".join(f"A{n},{n}\n" for n in range(RECORDS)))
    for kind, ending, cents in [("money", "rollback", ""), ("money", "run", ".00"), ("integer", "run", "")]:
        migrate_under_fire(possible, kind, ending)
        check(possible, cents)
    correct_under_fire()


main()
