#!/usr/bin/env python3
"""Runs the built program on a district's worth of records, as many crews and as one huge crew.

Each worker digs 12 cubic metres in 6 days, and was paid 1,320 for it as soft soil. The meeting finds
that the soil was hard, that one name in ten is false, that someone else drew 100 of everyone's pay,
and that a seventh day was added for everyone after the work ended. Later, each genuine worker
gives back 60, and the drawers give back 30 for every name. Last, each genuine worker gets a
second id for some of their records, which the meeting joins to the first.
"""
import json
import os
import subprocess
import sys

WORKERS = int(sys.argv[1]) if len(sys.argv) > 1 else 50_000


def district(crew_size):
    case = {
        "as_of": "2026-06-30",
        "schedule": {
            "soil_rates": {"soft": 110, "hard": 162},
            "minimum_daily_wage": 200,
            "days_to_pay": 15,
            "compensation_percent_per_day": 0.05,
        },
        "crews": [
            {"id": f"C{n}", "first_day": "2026-03-02", "last_day": "2026-03-07"}
            for n in range(WORKERS // crew_size)
        ],
        "workers": [], "pits": [], "attendance": [], "payments": [], "findings": [],
    }
    for n in range(WORKERS):
        crew, worker, pit = f"C{n // crew_size}", f"W{n}", f"P{n}"
        case["workers"].append({"id": worker, "name": "आशा"})
        case["pits"].append({"id": pit, "crew": crew, "length": 4, "width": 3, "depth": 1, "soil": "soft"})
        for day in range(2, 9):
            case["attendance"].append({"crew": crew, "worker": worker, "date": f"2026-03-0{day}"})
        case["payments"].append({"crew": crew, "worker": worker, "date": "2026-03-16", "wages": 1320})
        case["findings"].append({"type": "soil", "pit": pit, "soil": "hard"})
        who = {"crew": crew, "worker": worker}
        case["findings"].append({"type": "not_received", **who, "date": "2026-03-16", "wages": 100})
        case["findings"].append({"type": "attendance", **who, "date": "2026-03-08", "presence": "absent"})
        if n % 10 == 0:
            case["findings"].append({"type": "false_name", "worker": worker})
    return case


def refunds(crew_size):
    for n in range(WORKERS):
        who = {"crew": f"C{n // crew_size}", "worker": f"W{n}", "date": "2026-04-11"}
        yield {**who, "amount": 30, "from": "drawer"}
        if n % 10 != 0:
            yield {**who, "amount": 60}


def with_second_ids(case):
    def moved(record):
        is_genuine = int(record["worker"][1:]) % 10 != 0
        return {**record, "worker": "X" + record["worker"]} if is_genuine else record

    genuine = [worker["id"] for n, worker in enumerate(case["workers"]) if n % 10 != 0]
    return {
        **case,
        "workers": case["workers"] + [{"id": "X" + id, "name": "Asha"} for id in genuine],
        "attendance": [moved(line) if line["date"] < "2026-03-05" else line for line in case["attendance"]],
        "refunds": [refund if "from" in refund else moved(refund) for refund in case["refunds"]],
        "findings": case["findings"]
        + [{"type": "same_person", "worker": "X" + id, "same_as": id} for id in genuine],
    }


def save(case):
    with open("case.json", "w") as file:
        file.write(json.dumps(case))


def run(*options):
    command = [os.environ["PROGRAM"], *options, "case.json"]
    return subprocess.run(command, stdout=subprocess.PIPE, check=True).stdout.decode()


def totals_in(text):
    return [line.split()[1:] for line in text.splitlines() if line.startswith("Total ")]


def settled(count):
    """The Total row for this many workers. The 60 that each gave back is 80 days late."""
    paise = [216000, 122000, 6000, 100000, 4940, 104940, 0]
    return [f"{count * 6}"] + [f"{count * each // 100}.{count * each % 100:02}" for each in paise]


for crew_size in (10, WORKERS):
    case = district(crew_size)
    save(case)
    statement = run()

    # Nine workers share ten pits of 1,944, so each is 940 short, and 100 days late.
    genuine = WORKERS // 10 * 9
    totals = totals_in(statement)
    assert totals == [
        [f"{genuine * 940}.00", f"{genuine * 47}.00", f"{genuine * 987}.00"],
        [f"{(WORKERS - genuine) * 1320 + genuine * 100}.00"],
    ], totals
    assert "WHO WERE OVERPAID\nNone\n" in statement

    case["refunds"] = list(refunds(crew_size))
    save(case)
    statement = run()
    totals = totals_in(statement)
    assert totals == [
        settled(genuine)[4:7],
        [f"{(WORKERS - genuine) * 1320 + genuine * 100 - WORKERS * 30}.00"],
    ], totals

    by_worker = run("--by-worker")
    assert totals_in(by_worker) == [settled(genuine)], totals_in(by_worker)
    assert by_worker.count("\nW") == genuine + 1
    slip = run("--worker", "W1")
    assert totals_in(slip) == [settled(1)]

    save(with_second_ids(case))
    assert run() == statement
    assert run("--by-worker") == by_worker
    assert run("--worker", "XW1") == slip
