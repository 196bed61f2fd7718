#!/usr/bin/env python3
# Runs the built command over a real socket, for a team of 50 with two shifts a day and three years of leave.
import datetime
import os
import pathlib
import random
import subprocess
import sys
import time

sys.dont_write_bytecode = True
sys.path.insert(0, str(pathlib.Path(__file__).resolve().parent.parent / "demo"))
import pager

DAYS = int(os.environ.get("DAYS", 3 * 365))
rng = random.Random(1)
today = datetime.datetime.now(datetime.timezone.utc).date()
day = lambda n: today + datetime.timedelta(days=n)
people = [f"p{n:02}" for n in range(50)]

schedule = pager.rotations(f"{today}T00:00:00Z", 12 * 60, people)
by_hand = [
    {"id": f"h{n}", "role": "backup", "person": "guest", "start": f"{day(n)}T06:00:00Z", "end": f"{day(n)}T18:00:00Z"}
    for n in range(2, DAYS, 7)
]
schedule["overrides"] = [dict(each) for each in by_hand]
pager.serve(int(os.environ["PORT"]), schedule)


def random_leave():
    starts = [rng.randrange(2, DAYS - 14) for _ in range(DAYS * 2 // 3)]
    return [(rng.choice(people), start, start + rng.randrange(14)) for start in starts]


def run(leave, is_piped=False, busy=(), options=(), names=None):
    rows = [f"{person},{day(first)},{day(last)},approved\n" for person, first, last in leave]
    rows += [f"{person},{day(n)} 06:00,{day(n)} 18:00,busy\n" for person, n in busy]
    text = "person,first_day,last_day,status\n" + "".join(rows)
    if names:
        text = "".join(f"{line},{name}\n" for line, name in zip(text.splitlines(), ["substitute", *names]))
    pathlib.Path("leave.csv").write_text(text)
    settings = {"PAGER_URL": os.environ["URL"], "PAGER_TOKEN": "placeholder-token"}
    version, began = schedule["version"], time.monotonic()
    command = [os.environ["PROGRAM"], "/dev/stdin" if is_piped else "leave.csv", "--days", str(DAYS), *options]
    subprocess.run(command, input=text.encode(), env={**os.environ, **settings}, check=True, stdout=subprocess.DEVNULL)
    writes = schedule["version"] - version
    print(f"{len(rows)} rows, {writes} writes, {time.monotonic() - began:.1f} s")
    return writes


# Everything starts and ends on a multiple of six hours, so those steps stand for every minute.
def step(text):
    midnight = datetime.datetime.fromisoformat(f"{today}T00:00:00+00:00")
    return (datetime.datetime.fromisoformat(text[:-1] + "+00:00") - midnight) // datetime.timedelta(hours=6)


def check(leave):
    on_call = {role: [schedule[role]["people"][at // 2 % 50] for at in range(DAYS * 4)] for role in ["primary", "backup"]}
    for each in schedule["overrides"]:
        for at in range(step(each["start"]), step(each["end"])):
            on_call[each["role"]][at] = each["person"]

    away = {(person, n) for person, first, last in leave for n in range(first, last + 1)}
    for at, (primary, backup) in enumerate(zip(on_call["primary"], on_call["backup"])):
        assert primary != backup and (primary, at // 4) not in away and (backup, at // 4) not in away, at
    assert all(on_call["backup"][step(each["start"])] == "guest" for each in by_hand)
    return on_call, away


def check_names(leave, names):
    on_call, away = check(leave)
    named = {(person, n): name for (person, first, last), name in zip(leave, names) if name for n in range(first, last + 1)}
    for role, holders in on_call.items():
        for at, holder in enumerate(holders):
            name = named.get((schedule[role]["people"][at // 2 % 50], at // 4))
            if name and holder != "guest" and (name, at // 4) not in away:
                assert name in (on_call["primary"][at], on_call["backup"][at]), at


def check_limits(busy, cap):
    covering = {person: set() for person in people}
    for each in schedule["overrides"]:
        if each["person"] != "guest":
            covering[each["person"]].update(range(step(each["start"]), step(each["end"])))

    assert not any({4 * n + 1, 4 * n + 2} & covering[person] for person, n in busy)
    for held in covering.values():
        assert all(6 * len(held.intersection(range(at, at + 28))) <= cap for at in held)


first = random_leave()
for leave in [first, first[::2] + random_leave()[::2], []]:
    assert run(leave) > 0
    check(leave)
    assert run(leave) == 0
    assert run(leave, is_piped=True) == 0

assert schedule["overrides"] == by_hand

for _ in range(2):
    busy = [(rng.choice(people), rng.randrange(2, DAYS)) for _ in range(DAYS)]
    assert run(first, busy=busy, options=["--cap", "6"]) > 0
    check(first)
    check_limits(busy, 6)
    assert run(first, busy=busy, options=["--cap", "6"]) == 0

names = [rng.choice(["", rng.choice(people)]) for _ in first]
assert run(first, names=names, options=["--cap", "12"]) > 0
check(first)
check_limits([], 12)
assert run(first, names=names, options=["--cap", "12"]) == 0

rng.shuffle(names)
assert run(first, names=names) > 0
check_names(first, names)
assert run(first, names=names) == 0
assert run(first) == 0

# Every fortnight, two people who are exactly at the cap trade a shift.
run([])
leave = [(people[2 * n % 50], n, n) for start in range(2, DAYS - 2, 14) for n in (start, start + 2)]
pairs = [[people[(2 * n + 20) % 50], people[(2 * n + 30) % 50]] for _, n, _ in leave[::2]]
assert run(leave, names=[name for pair in pairs for name in pair], options=["--cap", "12"]) == len(leave)
names = [name for pair in pairs for name in reversed(pair)]
assert run(leave, names=names, options=["--cap", "12"]) == 2 * len(leave)
check_names(leave, names)
check_limits([], 12)
assert len(schedule["overrides"]) == len(by_hand) + len(leave)
