#!/usr/bin/env python3
"""Checks that the built program doesn't report success when its statement couldn't be written."""
import json
import os
import subprocess

case = {
    "as_of": "2026-06-30",
    "schedule": {
        "soil_rates": {},
        "minimum_daily_wage": 200,
        "days_to_pay": 15,
        "compensation_percent_per_day": 0.05,
    },
    "workers": [], "crews": [], "pits": [], "attendance": [], "payments": [], "findings": [],
}

with open(os.devnull, "rb") as unwritable:
    run = subprocess.run(
        [os.environ["PROGRAM"]],
        input=json.dumps(case), stdout=unwritable, stderr=subprocess.PIPE, text=True,
    )

assert run.returncode == 3, run
assert run.stderr.startswith("remeasure: output was lost: "), run
