#!/usr/bin/env python3
# Runs the built program, $PROGRAM, on a large made-up log whose true visits are known, and checks
# the three rules of SPEC.md on what it prints, and then its tables. An argument sets the number of
# households.
import json
import os
import random
import subprocess
import sys
from collections import Counter, defaultdict
from datetime import datetime, timedelta, timezone

HOUSEHOLDS = int(sys.argv[1]) if len(sys.argv) > 1 else 2000
DAY = 86400
rng = random.Random(1)
lines, views, visits, robot_views = [], Counter(), Counter(), Counter()


def event(kind, second, cookie, **fields):
    time = datetime.fromtimestamp(1_800_000_000 + second, timezone.utc).strftime("%FT%TZ")
    lines.append(json.dumps({"type": kind, "time": time, "cookie": cookie, **fields}))
    return time


def view(second, cookie, page):
    key = (event("view", second, cookie, page=page), cookie, page)
    views[key] += 1
    return key


def visit(second, account, cookies, signs_out=False):
    """On each device in turn, browses, signs in and browses on, and then perhaps signs out."""
    seen = []
    for cookie in cookies:
        sign_in_after = rng.randrange(4)
        for step in range(4):
            second += rng.randrange(2, 400)
            seen.append(view(second, cookie, f"/products/{rng.randrange(500)}"))
            if step == sign_in_after:
                event("sign_in", second + 1, cookie, account=account)
    if signs_out:
        event("sign_out", second + 9, cookie, account=account)
        seen.append(view(second + 9 + rng.randrange(6), cookie, "/bye"))
    visits[account, tuple(seen)] += 1


def run(*options):
    command = [os.environ["PROGRAM"], *options]
    with open("log.jsonl", "w") as log:
        log.write("\n".join(lines))
    return subprocess.run([*command, "log.jsonl"], check=True, stdout=subprocess.PIPE).stdout


# Two people share each computer, and each has a phone.
for home in range(HOUSEHOLDS):
    for day in range(3):
        for hour, name in [(8, "ann"), (19, "bob")]:
            account = f"{name}{home}"
            devices = rng.sample([f"computer{home}", f"phone-{account}"], rng.choice([1, 2]))
            visit(day * DAY + hour * 3600 + rng.randrange(7200), account, devices)

# One robot with a very long run, and one cookie with very many accounts.
for beat in range(HOUSEHOLDS * 10):
    robot_views[view(beat * 60 + rng.randrange(3), "monitor", "/health")] += 1
for guest in range(HOUSEHOLDS):
    visit(guest * 7200, f"guest{guest}", ["kiosk"])

# Customers who always sign out, on a computer of their own and on one that they all use.
for customer in range(HOUSEHOLDS):
    for hour, cookie in [(0, f"desk{customer}"), (1.5, "library")]:
        visit(customer * 14400 + hour * 3600, f"customer{customer}", [cookie], signs_out=True)

# The server logs each reader's sign-out again during the next visit. Their sign-ins aren't in the
# log, so it isn't late.
for reader in range(HOUSEHOLDS):
    for second in [-3600, 300]:
        event("sign_out", reader * 14400 + second, "archive", account=f"reader{reader}")
    visit(reader * 14400, f"student{reader}", ["archive"])

# The server logs each patient's sign-out when their sign-in expires, during the next one's visit.
for patient in range(HOUSEHOLDS):
    visit(patient * 7200, f"patient{patient}", ["clinic"])
    event("sign_out", (patient + 1) * 7200 + 1600, "clinic", account=f"patient{patient}")
visit(HOUSEHOLDS * 7200, "nurse", ["clinic"])

output = run("--json")
found_visits, found_robot_views = Counter(), Counter()
for item in map(json.loads, output.splitlines()):
    if item["type"] == "robot":
        found_robot_views.update((v["time"], item["cookie"], v["page"]) for v in item["views"])
    else:
        seen = tuple((v["time"], v["cookie"], v["page"]) for v in item["views"])
        found_visits[item["account"], seen] += 1

assert found_visits == visits, "the sessions aren't the true visits"
assert found_robot_views == robot_views, "the robot list is wrong"

rng.shuffle(lines)
assert run("--json") == output, "shuffling changed the output"

human, robot = sum(views.values()) - sum(robot_views.values()), sum(robot_views.values())
summary = f"{human:,} page views in {len(visits):,} sessions, and {robot:,} page views by robots"
assert run().decode().splitlines()[-1] == summary


# The first view of each cookie visit.
firsts, last_seen = set(), {}
for key in sorted(views):
    time, cookie = datetime.fromisoformat(key[0]), key[1]
    if cookie not in last_seen or time - last_seen[cookie] >= timedelta(minutes=30):
        firsts.add(key)
    last_seen[cookie] = time


def true_rows(label):
    """Counts each row from the true visits. `label` gives a view's row."""
    rows, accounts, seconds = defaultdict(Counter), defaultdict(set), Counter()
    for account, seen in visits:
        row = label(seen[0])
        rows[row].update(visits=1, plus_split=int(seen[0] not in firsts))
        rows[label(seen[-1])]["exits"] += 1
        accounts[row].add(account)
        start, end = (datetime.fromisoformat(key[0]) for key in (seen[0], seen[-1]))
        seconds[row] += (end - start) // timedelta(seconds=1)
    for row, names in accounts.items():
        rows[row].update(accounts=len(names), mean_seconds=seconds[row] // rows[row]["visits"])
    for key, count in views.items():
        rows[label(key)]["robot_views" if key in robot_views else "views"] += count
    entries = {seen[0] for _, seen in visits}
    for key in firsts:
        rows[label(key)]["by_cookie"] += 1
        if key not in entries:
            rows[label(key)]["less_robots" if key in robot_views else "less_joined"] += 1
    return rows


def check_table(options, label, order):
    header, *printed = [line.split("\t") for line in run(*options).decode().splitlines()]
    rows = sorted(true_rows(label).items(), key=order) + list(true_rows(lambda _: "total").items())
    for fields, (name, counts) in zip(printed, rows, strict=True):
        if not counts["visits"]:
            counts["mean_seconds"] = "-"
        assert fields == [name] + [str(counts[column]) for column in header[1:]], (fields, counts)


def check_pages(*options):
    check_table(
        ["--by", "page", *options], lambda key: key[2], lambda row: (-row[1]["visits"], row[0])
    )


def date_in_kolkata(key):
    return str((datetime.fromisoformat(key[0]) + timedelta(hours=5.5)).date())


check_pages()
check_table(["--by", "day", "--zone", "Asia/Kolkata"], date_in_kolkata, lambda row: row[0])

# Every view gets an address of its own, and only a page's earliest views keep its spelling. Merging
# then has to give the same table as before.
earliest = {}
for time, _, page in sorted(views):
    earliest.setdefault(page, time)
for number, item in enumerate(map(json.loads, lines)):
    if item["type"] == "view":
        page = item["page"]
        if item["time"] != earliest[page]:
            page = rng.choice([page.upper(), page.title()]) + "/" * rng.randrange(3)
        lines[number] = json.dumps({**item, "page": f"{page}{rng.choice('?#')}ad={number}"})
check_pages("--merge-pages")
