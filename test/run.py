#!/usr/bin/env python3
# Runs the built program, $PROGRAM, against the pretend clearing service over a real socket: first
# README.md's example, and then a large employer's year.
import collections
import datetime
import os
import pathlib
import subprocess
import sys
import time

demo = pathlib.Path(__file__).resolve().parent.parent / "demo"
sys.path.insert(0, str(demo))
sys.dont_write_bytecode = True
import clearing

service = clearing.start(int(os.environ["PORT"]))
settings = {"CLEARING_URL": f"http://127.0.0.1:{service.server_port}", "CLEARING_TOKEN": "demo"}


def run(*arguments, exit_code=0, warnings=0):
    began = time.monotonic()
    command = [os.environ["PROGRAM"], *map(str, arguments)]
    done = subprocess.run(command, env={**os.environ, **settings}, capture_output=True, text=True)
    ending = (done.returncode, len(done.stderr.splitlines()))
    assert ending == (exit_code, warnings), (arguments, done.returncode, done.stderr)
    print(f"{time.monotonic() - began:.2f} s", *arguments)
    return done.stdout


def write_csv(name, header, rows):
    pathlib.Path(name).write_text("\n".join([header, *rows]) + "\n")
    return name


def test_example():
    run("pay", demo / "pay.csv")
    run("choices", demo / "choices.csv")
    assert run("send") == "Sent batch 1 (2 lines, $780.06).\n"
    assert "CLOSED01 closed the account" in run("poll")
    run("choices", demo / "new-choice.csv")
    assert run("send") == "Sent batch 2 (1 line, $480.00).\n"
    assert run("poll").endswith("done\n")
    assert run("history", "ann").startswith("Owed 480.00 = delivered 480.00 ")

    with open("/dev/full", "w") as full:
        lost = subprocess.run([os.environ["PROGRAM"], "report"], stdout=full, stderr=full)
    assert lost.returncode == 101


# A year of fortnights goes in one batch, and one employee in ten bounces. For a while, the
# service says that all of those were delivered.
def test_large(employees=5000, periods=26):
    service.batches.clear()
    books = ["--books", "large"]
    owed, pay = {}, []
    for period in range(periods):
        start = datetime.date(2025, 7, 1) + datetime.timedelta(14 * period)
        end, deadline = start + datetime.timedelta(13), start + datetime.timedelta(22)
        for number in range(employees):
            cents = 200_000 + 37 * number + period
            pay.append(f"e{number},{start},{end},{deadline},{cents // 100}.{cents % 100:02},11.5")
            owed[f"e{number}", str(end)] = (cents * 115 + 500) // 1000

    def choose(date, fund_of):
        rows = [f"e{number},{date},{fund_of(number)},{number}" for number in range(employees)]
        run(*books, "choices", write_csv("choices.csv", "employee,date,fund,account", rows))

    header = "employee,period_start,period_end,deadline,pay,rate_percent"
    run(*books, "pay", write_csv("pay.csv", header, pay))
    choose("2025-07-01", lambda number: {0: "CLOSED01", 1: "MERGED01"}.get(number % 20, "WATTLE01"))
    run(*books, "send")
    assert run(*books, "poll").count("stuck: ") == employees // 10 * periods
    choose("2026-07-01", lambda _: "BANKSIA01")

    bounced = [line for line in service.batches[1]["lines"] if line["status"] == "bounced"]
    for line in bounced:
        line["status"] = "delivered"
    assert run(*books, "send", exit_code=3, warnings=len(bounced) + 1).startswith("Nothing to")
    report = run(*books, "report")
    assert report.count("stuck: in dispute") == report.count("in dispute: batch 1") == len(bounced)
    for line in bounced:
        line["status"] = "bounced"

    run(*books, "send")
    run(*books, "poll")
    assert run(*books, "report").count("done\n") == periods
    run(*books, "history", "e0")

    delivered = collections.Counter()
    for batch in service.batches.values():
        for line in batch["lines"]:
            if line["status"] == "delivered":
                delivered[line["employee"], line["period_end"]] += line["cents"]
    assert delivered == owed


# A year goes in a batch for each fortnight, and then a line of the first one bounces. Then the
# service goes back on that bounce.
def test_long(employees=1000, periods=26):
    service.batches.clear()
    books = ["--books", "long"]
    ids = [f"e{number}" for number in range(employees)]
    rows = [f"{id},2025-07-01,WATTLE01,{id}" for id in ids]
    run(*books, "choices", write_csv("choices.csv", "employee,date,fund,account", rows))

    def pay_and_send(period, **ending):
        start = datetime.date(2025, 7, 1) + datetime.timedelta(14 * period)
        end = start + datetime.timedelta(13)
        rows = [f"{id},{start},{end},{end},1000,12" for id in ids]
        header = "employee,period_start,period_end,deadline,pay,rate_percent"
        run(*books, "pay", write_csv("pay.csv", header, rows))
        return run(*books, "send", **ending)

    for period in range(periods):
        assert pay_and_send(period).startswith(f"Sent batch {period + 1} ({employees:,} lines")

    late = service.batches[1]["lines"][0]
    late.update(status="bounced", reason="account_closed", returned_cents=late["cents"])
    assert pay_and_send(periods).endswith("$240.00 is stuck. The report says why.\n")
    assert [line["employee"] for line in service.batches[periods + 1]["lines"]] == ids[1:]

    late["status"] = "delivered"
    sent = pay_and_send(periods + 1, exit_code=3, warnings=2)
    assert sent.startswith(f"Sent batch {periods + 2} ({employees - 1} lines")
    assert run(*books, "report").count("in dispute with the service (batch 1)") == 1


# One employee in twenty bounces from a fund that has merged, and a long chain of mergers leads all
# of their money on.
def test_merger(employees=5000, periods=26, chain=2000):
    service.batches.clear()
    books = ["--books", "merger"]
    starts = [datetime.date(2025, 7, 1) + datetime.timedelta(14 * at) for at in range(periods)]
    rows = [f"e{number},{day},{day},{day},1000,12" for number in range(employees) for day in starts]
    header = "employee,period_start,period_end,deadline,pay,rate_percent"
    run(*books, "pay", write_csv("pay.csv", header, rows))
    chosen = ["WATTLE01" if number % 20 else "MERGED01" for number in range(employees)]
    rows = [f"e{number},2025-07-01,{fund},{number}" for number, fund in enumerate(chosen)]
    run(*books, "choices", write_csv("choices.csv", "employee,date,fund,account", rows))
    run(*books, "send")
    stuck = employees // 20 * periods
    assert run(*books, "poll").count("needs a merger") == stuck

    def merge(funds, **ending):
        rows = [f"{fund},2026-07-01,{successor}" for fund, successor in zip(funds, funds[1:])]
        run(*books, "mergers", write_csv("mergers.csv", "fund,date,successor", rows), **ending)

    funds = ["MERGED01", *(f"FUND{number}" for number in range(chain))]
    merge(funds + funds[:1], exit_code=1, warnings=1)
    merge(funds)
    assert [row.split()[-1] for row in run(*books, "mergers").splitlines()[1:]] == funds[-1:] * chain
    assert "stuck:" not in run(*books, "report")
    assert run(*books, "history", "e0").count(f"{funds[-1]} (merged from MERGED01)") == periods

    run(*books, "send")
    assert [line["fund"] for line in service.batches[2]["lines"]] == funds[-1:] * stuck
    assert run(*books, "poll").count("done\n") == periods


# A fund bounces everyone's year, and says that one account in twenty is closed. One retry frees
# the rest, though each later poll hears those bounces again.
def test_retry(employees=5000, periods=26):
    service.batches.clear()
    books = ["--books", "retry"]
    starts = [datetime.date(2025, 7, 1) + datetime.timedelta(14 * at) for at in range(periods)]
    rows = [f"e{number},{day},{day},{day},1000,12" for number in range(employees) for day in starts]
    header = "employee,period_start,period_end,deadline,pay,rate_percent"
    run(*books, "pay", write_csv("pay.csv", header, rows))
    rows = [f"e{number},2025-07-01,WATTLE01,{number}" for number in range(employees)]
    run(*books, "choices", write_csv("choices.csv", "employee,date,fund,account", rows))
    run(*books, "send")
    for line in service.batches[1]["lines"]:
        reason = "unavailable" if int(line["account"]) % 20 else "account_closed"
        line.update(status="bounced", reason=reason, returned_cents=line["cents"])
    assert run(*books, "poll").count("stuck: ") == employees * periods

    closed = employees // 20 * periods
    freed = employees * periods - closed
    assert run(*books, "retry", "wattle 01") == f"${120 * freed}.00 is no longer stuck.\n"
    assert run(*books, "send").startswith(f"Sent batch 2 ({freed:,} lines, ${120 * freed}.00)")
    report = run(*books, "poll")
    assert report.count("stuck: ") == report.count("closed the account") == closed


# A year's reply has one line that can't be read, and then one that differs from the books. Each time
# it closes the accounts of half the employees. Their year can't be loaded again under other ids.
def test_faults(employees=5000, periods=26):
    service.batches.clear()
    books = ["--books", "faults"]
    days = [datetime.date(2025, 7, 1) + datetime.timedelta(14 * at) for at in range(periods + 1)]

    def pay(prefix, days, **ending):
        ids = [f"{prefix}{number}" for number in range(employees)]
        rows = [f"{id},{day},{day},{day},1000,12" for id in ids for day in days]
        header = "employee,period_start,period_end,deadline,pay,rate_percent"
        run(*books, "pay", write_csv("pay.csv", header, rows), **ending)

    def choose(date, **ending):
        rows = [f"e{number},{date},WATTLE01,{number}" for number in range(employees)]
        run(*books, "choices", write_csv("choices.csv", "employee,date,fund,account", rows), **ending)

    pay("e", days[:-1])
    choose("2025-07-01")
    run(*books, "send")
    pay("0E", days[:-1], exit_code=1, warnings=1)
    pay("e", days[-1:])

    for half, cents in enumerate(["unreadable", 1]):
        lines = service.batches[1]["lines"]
        for line in lines:
            if int(line["account"]) % 2 == half:
                line.update(status="bounced", reason="account_closed")
        lines[0]["cents"] = cents
        report = run(*books, "poll", exit_code=3, warnings=1)
        assert report.count("closed the account") == employees // 2 * (half + 1)

    assert report.count("in dispute: batch 1") == employees * periods
    assert run(*books, "history", "e0").count("in dispute: batch 1") == periods
    choose("2026-07-01", warnings=employees)
    assert run(*books, "send", "--anyway", exit_code=3, warnings=2).startswith("Nothing to send")


test_example()
test_large()
test_long()
test_merger()
test_retry()
test_faults()
