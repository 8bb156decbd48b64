#!/usr/bin/env python3
# Runs the built program, $PROGRAM, against the pretend clearing service over a real socket. The
# first run is README.md's example. Each of the other five is a large employer's year:
# - in one batch, with returns and disputes
# - in a batch for each fortnight, with a late bounce
# - through a long chain of mergers
# - freed by one retry
# - with flawed replies that close accounts, and respelled ids
import collections
import datetime
import os
import pathlib
import re
import subprocess
import sys
import textwrap
import time

demo = pathlib.Path(__file__).resolve().parent.parent / "demo"
sys.path.insert(0, str(demo))
sys.dont_write_bytecode = True
import clearing

service = clearing.start(int(os.environ["PORT"]))
settings = {"CLEARING_URL": f"http://127.0.0.1:{service.server_port}", "CLEARING_TOKEN": "demo"}

HEADERS = {
    "pay": "employee,period_start,period_end,deadline,pay,rate_percent",
    "choices": "employee,date,fund,account",
    "mergers": "fund,date,successor",
}


def run(*arguments, exit_code=0, warnings=0):
    began = time.monotonic()
    command = [os.environ["PROGRAM"], *map(str, arguments)]
    done = subprocess.run(command, env={**os.environ, **settings}, capture_output=True, text=True)
    ending = (done.returncode, len(done.stderr.splitlines()))
    assert ending == (exit_code, warnings), (arguments, done.returncode, done.stderr)
    print(f"{time.monotonic() - began:.2f} s", *arguments)
    return done.stdout


def day_of(period, days_in=0):
    return datetime.date(2025, 7, 1) + datetime.timedelta(14 * period + days_in)


# Starts with no books, and no batches at the service. Employee N has the id eN and the account N.
# `ending` is the exit code and the number of warnings that a command should end with.
class Employer:
    def __init__(self, folder, employees):
        service.batches.clear()
        self.folder = folder
        self.ids = [f"e{number}" for number in range(employees)]

    def run(self, *arguments, **ending):
        return run("--books", self.folder, *arguments, **ending)

    def load(self, command, rows, **ending):
        file = pathlib.Path(f"{command}.csv")
        file.write_text("\n".join([HEADERS[command], *rows]) + "\n")
        self.run(command, file, **ending)

    # Owes everyone $120 for each of these periods, which are `days` long and due on their last day.
    def pay(self, periods, days=1, respell=lambda id: id, **ending):
        dates = [(day_of(period), day_of(period, days - 1)) for period in periods]
        cells = [f"{start},{end},{end},1000,12" for start, end in dates]
        rows = [f"{respell(id)},{each}" for id in self.ids for each in cells]
        self.load("pay", rows, **ending)

    def choose(self, date, fund_of=lambda number: "WATTLE01", **ending):
        rows = [f"{id},{date},{fund_of(number)},{number}" for number, id in enumerate(self.ids)]
        self.load("choices", rows, **ending)


def is_shown_in_readme(text):
    return textwrap.indent(text, "    ") in (demo.parent / "README.md").read_text()


def test_readme_example():
    assert all(is_shown_in_readme(file.read_text()) for file in demo.glob("*.csv"))
    run("pay", demo / "pay.csv")
    run("choices", demo / "choices.csv")
    assert run("send") == "Sent batch 1 (2 lines, $780.06).\n"
    report = run("poll")
    assert "CLOSED01 closed the account" in report and is_shown_in_readme(report)
    run("choices", demo / "new-choice.csv")
    assert run("send") == "Sent batch 2 (1 line, $480.00).\n"
    assert run("poll").endswith("done\n")
    history = run("history", "ann")
    assert history.startswith("Owed 480.00 = delivered 480.00 ")
    assert is_shown_in_readme(re.sub(r"\S+(?=  batch)", "2027-01-07", history))

    with open("/dev/full", "w") as full:
        lost = subprocess.run([os.environ["PROGRAM"], "report"], stdout=full, stderr=full)
    assert lost.returncode == 101


# A year of fortnights goes in one batch, and one employee in ten bounces. For a while, the
# service says that all of those were delivered.
def test_every_cent_arrives_despite_returns_and_disputes(employees=5000, periods=26):
    employer = Employer("returns", employees)
    owed, pay = {}, []
    for period in range(periods):
        start, end, deadline = day_of(period), day_of(period, 13), day_of(period, 22)
        for number, id in enumerate(employer.ids):
            cents = 200_000 + 37 * number + period
            pay.append(f"{id},{start},{end},{deadline},{cents // 100}.{cents % 100:02},11.5")
            owed[id, str(end)] = (cents * 115 + 500) // 1000

    employer.load("pay", pay)
    bouncing = {0: "CLOSED01", 1: "MERGED01"}
    employer.choose("2025-07-01", lambda number: bouncing.get(number % 20, "WATTLE01"))
    employer.run("send")
    assert employer.run("poll").count("stuck: ") == employees // 10 * periods
    employer.choose("2026-07-01", lambda _: "BANKSIA01")

    bounced = [line for line in service.batches[1]["lines"] if line["status"] == "bounced"]
    for line in bounced:
        line["status"] = "delivered"
    assert employer.run("send", exit_code=3, warnings=len(bounced) + 1).startswith("Nothing to")
    report = employer.run("report")
    assert report.count("stuck: in dispute") == report.count("in dispute: batch 1") == len(bounced)
    for line in bounced:
        line["status"] = "bounced"

    employer.run("send")
    employer.run("poll")
    assert employer.run("report").count("done\n") == periods
    employer.run("history", "e0")

    delivered = collections.Counter()
    for batch in service.batches.values():
        for line in batch["lines"]:
            if line["status"] == "delivered":
                delivered[line["employee"], line["period_end"]] += line["cents"]
    assert delivered == owed


# A year goes in a batch for each fortnight, and then a line of the first one bounces. Then the
# service goes back on that bounce.
def test_late_bounce_is_heard_among_many_batches(employees=1000, periods=26):
    employer = Employer("late", employees)
    employer.choose("2025-07-01")

    def pay_and_send(period, **ending):
        employer.pay([period], days=14)
        return employer.run("send", **ending)

    for period in range(periods):
        assert pay_and_send(period).startswith(f"Sent batch {period + 1} ({employees:,} lines")

    late = service.batches[1]["lines"][0]
    late.update(status="bounced", reason="account_closed", returned_cents=late["cents"])
    assert pay_and_send(periods).endswith("$240.00 is stuck. The report says why.\n")
    assert [line["employee"] for line in service.batches[periods + 1]["lines"]] == employer.ids[1:]

    late["status"] = "delivered"
    sent = pay_and_send(periods + 1, exit_code=3, warnings=2)
    assert sent.startswith(f"Sent batch {periods + 2} ({employees - 1} lines")
    assert employer.run("report").count("in dispute with the service (batch 1)") == 1


# One employee in twenty bounces from a fund that has merged, and a long chain of mergers leads all
# of their money on.
def test_returns_follow_a_chain_of_mergers(employees=5000, periods=26, chain=2000):
    employer = Employer("mergers", employees)
    employer.pay(range(periods))
    employer.choose("2025-07-01", lambda number: "WATTLE01" if number % 20 else "MERGED01")
    employer.run("send")
    stuck = employees // 20 * periods
    assert employer.run("poll").count("needs a merger") == stuck

    def merge(funds, **ending):
        rows = [f"{fund},2026-07-01,{successor}" for fund, successor in zip(funds, funds[1:])]
        employer.load("mergers", rows, **ending)

    funds = ["MERGED01", *(f"FUND{number}" for number in range(chain))]
    merge(funds + funds[:1], exit_code=1, warnings=1)
    merge(funds)
    listed = employer.run("mergers").splitlines()[1:]
    assert [row.split()[-1] for row in listed] == funds[-1:] * chain
    assert "stuck:" not in employer.run("report")
    assert employer.run("history", "e0").count(f"{funds[-1]} (merged from MERGED01)") == periods

    employer.run("send")
    assert [line["fund"] for line in service.batches[2]["lines"]] == funds[-1:] * stuck
    assert employer.run("poll").count("done\n") == periods


# A fund bounces everyone's year, and says that one account in twenty is closed. One retry frees
# the rest, though each later poll hears those bounces again.
def test_one_retry_frees_all_but_closed_accounts(employees=5000, periods=26):
    employer = Employer("retry", employees)
    employer.pay(range(periods))
    employer.choose("2025-07-01")
    employer.run("send")
    for line in service.batches[1]["lines"]:
        reason = "unavailable" if int(line["account"]) % 20 else "account_closed"
        line.update(status="bounced", reason=reason, returned_cents=line["cents"])
    assert employer.run("poll").count("stuck: ") == employees * periods

    closed = employees // 20 * periods
    freed = employees * periods - closed
    assert employer.run("retry", "wattle 01") == f"${120 * freed}.00 is no longer stuck.\n"
    assert employer.run("send").startswith(f"Sent batch 2 ({freed:,} lines, ${120 * freed}.00)")
    report = employer.run("poll")
    assert report.count("stuck: ") == report.count("closed the account") == closed


# A year's reply has one line that can't be read, and then one that differs from the books. Each
# time it closes the accounts of half the employees. Their year can't be loaded under other ids too.
def test_flawed_replies_close_accounts_and_respelled_ids_are_refused(employees=5000, periods=26):
    employer = Employer("flawed", employees)
    employer.pay(range(periods))
    employer.choose("2025-07-01")
    employer.run("send")
    employer.pay(range(periods), respell=lambda id: f"0{id.upper()}", exit_code=1, warnings=1)
    employer.pay([periods])

    for half, cents in enumerate(["unreadable", 1]):
        lines = service.batches[1]["lines"]
        for line in lines:
            if int(line["account"]) % 2 == half:
                line.update(status="bounced", reason="account_closed")
        lines[0]["cents"] = cents
        report = employer.run("poll", exit_code=3, warnings=1)
        assert report.count("closed the account") == employees // 2 * (half + 1)

    assert report.count("in dispute: batch 1") == employees * periods
    assert employer.run("history", "e0").count("in dispute: batch 1") == periods
    employer.choose("2026-07-01", warnings=employees)
    assert employer.run("send", "--anyway", exit_code=3, warnings=2).startswith("Nothing to send")


test_readme_example()
test_every_cent_arrives_despite_returns_and_disputes()
test_late_bounce_is_heard_among_many_batches()
test_returns_follow_a_chain_of_mergers()
test_one_retry_frees_all_but_closed_accounts()
test_flawed_replies_close_accounts_and_respelled_ids_are_refused()
