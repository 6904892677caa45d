#!/usr/bin/env python3
# Runs the built program, $PROGRAM, on a large made-up log whose true visits are known, and checks
# the three rules of SPEC.md on what it prints. An argument sets the number of households.
import json
import os
import random
import subprocess
import sys
from collections import Counter
from datetime import datetime, timezone

HOUSEHOLDS = int(sys.argv[1]) if len(sys.argv) > 1 else 2000
DAY = 86400
rng = random.Random(1)
lines, views, visits, robot_views = [], Counter(), Counter(), Counter()


def event(kind, second, cookie, **fields):
    time = datetime.fromtimestamp(1_800_000_000 + second, timezone.utc).strftime("%FT%TZ")
    lines.append(json.dumps({"type": kind, "time": time, "cookie": cookie, **fields}))
    return time


def view(second, cookie, page):
    key = (event("view", second, cookie, page=page), cookie, page)
    views[key] += 1
    return key


def visit(second, account, cookies, signs_out=False):
    """On each device in turn, browses, signs in and browses on, and then perhaps signs out."""
    seen = []
    for cookie in cookies:
        sign_in_after = rng.randrange(4)
        for step in range(4):
            second += rng.randrange(2, 400)
            seen.append(view(second, cookie, f"/products/{rng.randrange(500)}"))
            if step == sign_in_after:
                event("sign_in", second + 1, cookie, account=account)
    if signs_out:
        event("sign_out", second + 9, cookie, account=account)
        seen.append(view(second + 9 + rng.randrange(6), cookie, "/bye"))
    visits[account, tuple(seen)] += 1


def run(*options):
    command = [os.environ["PROGRAM"], *options]
    with open("log.jsonl", "w") as log:
        log.write("\n".join(lines))
    return subprocess.run([*command, "log.jsonl"], check=True, stdout=subprocess.PIPE).stdout


# Two people share each computer, and each has a phone.
for home in range(HOUSEHOLDS):
    for day in range(3):
        for hour, name in [(8, "ann"), (19, "bob")]:
            account = f"{name}{home}"
            devices = rng.sample([f"computer{home}", f"phone-{account}"], rng.choice([1, 2]))
            visit(day * DAY + hour * 3600 + rng.randrange(7200), account, devices)

# One robot with a very long run, and one cookie with very many accounts.
for beat in range(HOUSEHOLDS * 10):
    robot_views[view(beat * 60 + rng.randrange(3), "monitor", "/health")] += 1
for guest in range(HOUSEHOLDS):
    visit(guest * 7200, f"guest{guest}", ["kiosk"])

# Customers who always sign out, on a computer of their own and on one that they all use.
for customer in range(HOUSEHOLDS):
    for hour, cookie in [(0, f"desk{customer}"), (1.5, "library")]:
        visit(customer * 14400 + hour * 3600, f"customer{customer}", [cookie], signs_out=True)

# The server logs each patient's sign-out when their sign-in expires, during the next one's visit.
for patient in range(HOUSEHOLDS):
    visit(patient * 7200, f"patient{patient}", ["clinic"])
    event("sign_out", (patient + 1) * 7200 + 1600, "clinic", account=f"patient{patient}")
visit(HOUSEHOLDS * 7200, "nurse", ["clinic"])

output = run("--json")
found_visits, found_robot_views = Counter(), Counter()
for item in map(json.loads, output.splitlines()):
    if item["type"] == "robot":
        found_robot_views.update((v["time"], item["cookie"], v["page"]) for v in item["views"])
    else:
        seen = tuple((v["time"], v["cookie"], v["page"]) for v in item["views"])
        found_visits[item["account"], seen] += 1

assert found_visits == visits, "the sessions aren't the true visits"
assert found_robot_views == robot_views, "the robot list is wrong"

rng.shuffle(lines)
assert run("--json") == output, "shuffling changed the output"

human, robot = sum(views.values()) - sum(robot_views.values()), sum(robot_views.values())
summary = f"{human:,} page views in {len(visits):,} sessions, and {robot:,} page views by robots"
assert run().decode().splitlines()[-1] == summary
