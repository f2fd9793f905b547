#!/usr/bin/env python3
"""Runs the built program on a large random farm, and checks what it prints against the request."""
import datetime
import itertools
import json
import os
import random
import subprocess

JOBS, CREWS, TURBINES, DAYS, STEP, USUAL_TRAVEL = 2000, 50, 200, 14, 10, 20
START = datetime.datetime.fromisoformat("2027-03-01T00:00:00+01:00")
rng = random.Random(1)


def stamp(minute):
    return (START + datetime.timedelta(minutes=minute)).isoformat()


def minute_of(text):
    moment = datetime.datetime.fromisoformat(text.replace("Z", "+00:00"))
    return (moment - START) // datetime.timedelta(minutes=1)


def stage(shortest, longest):
    return {"minutes": rng.randint(shortest, longest), "wind_limit": rng.randint(9, 14)}


winds, wind = {}, 8
for minute in range(0, DAYS * 1440, STEP):
    wind = max(0, wind + rng.gauss(0, 0.5) + (8 - wind) * 0.02)
    if rng.random() > 0.005:
        winds[minute] = round(wind, 1)

places = [f"T{i}" for i in range(TURBINES)]
routes = {pair: rng.randint(5, 60) for pair in itertools.combinations(places[:100], 2)}
shifts = [(day * 1440 + 420, day * 1440 + 1140) for day in range(DAYS)]
skills = {f"crew {i}": rng.sample("abcde", 3) for i in range(CREWS)}
jobs = {
    f"job {i}": {
        "turbine": rng.choice(places),
        "priority": rng.randint(1, 4),
        "skills": rng.sample("abcde", 1),
        "climb": stage(15, 40),
        "work": stage(30, 400),
        "descent": stage(15, 40),
    }
    for i in range(JOBS)
}
request = {
    "forecast": {
        "max_step_minutes": STEP,
        "readings": [{"at": stamp(at), "wind": wind} for at, wind in winds.items()],
    },
    "site": {
        "places": places,
        "travel_minutes": USUAL_TRAVEL,
        "routes": [{"from": a, "to": b, "minutes": n} for (a, b), n in routes.items()],
    },
    "crews": [
        {
            "name": name,
            "base": "T0",
            "skills": skills[name],
            "shifts": [{"start": stamp(start), "end": stamp(end)} for start, end in shifts],
        }
        for name in skills
    ],
    "jobs": [{"name": name, **job} for name, job in jobs.items()],
}


def plan_of(request):
    command = [os.environ["PROGRAM"], "--json"]
    printed = subprocess.check_output(command, input=json.dumps(request).encode(), timeout=120)
    return json.loads(printed)


plan = plan_of(request)


def travel(a, b):
    return 0 if a == b else routes.get((a, b), routes.get((b, a), USUAL_TRAVEL))


def check(plan):
    rows = plan["booked"] + plan["left_out"] + plan.get("begun", [])
    assert sorted(row["job"] for row in rows) == sorted(jobs)

    visits = []
    for row in plan["booked"]:
        job = jobs[row["job"]]
        times = [minute_of(row[key]) for key in ("climb_at", "work_at", "descend_at", "down_at")]
        for name, start, end in zip(("climb", "work", "descent"), times, times[1:]):
            assert end - start == job[name]["minutes"], row
            for at in range(start - start % STEP, end + STEP, STEP):
                assert at in winds and winds[at] < job[name]["wind_limit"], row

        closes, limit = minute_of(row["window_closes"]), job["descent"]["wind_limit"]
        last_calm = times[2] - times[2] % STEP
        while winds.get(last_calm + STEP, limit) < limit:
            last_calm += STEP
        assert closes == last_calm, row

        trip = travel("T0", job["turbine"])
        assert any(start + trip <= times[0] and times[3] + trip <= end for start, end in shifts), row
        assert set(job["skills"]) <= set(skills[row["crew"]]), row
        visits.append((times[0], times[3], row["crew"], job["turbine"]))

    for first, second in itertools.combinations(sorted(visits), 2):
        (_, down, crew, turbine), (up, _, next_crew, next_turbine) = first, second
        if crew == next_crew or turbine == next_turbine:
            assert up - down >= travel(turbine, next_turbine), (first, second)


check(plan)
assert len(plan["booked"]) > JOBS / 2 and plan["left_out"]

# The least urgent jobs make no difference to the others' starts.
urgent = {name for name, job in jobs.items() if job["priority"] < 4}
alone = plan_of({**request, "jobs": [job for job in request["jobs"] if job["name"] in urgent]})
assert {row["job"]: row["climb_at"] for row in alone["booked"]} == {
    row["job"]: row["climb_at"] for row in plan["booked"] if row["job"] in urgent
}

# Fed back in the middle of a shift, the plan keeps every visit.
NOW = next(
    minute_of(row["work_at"]) for row in plan["booked"] if minute_of(row["climb_at"]) > 3 * 1440
)
request.update(now=stamp(NOW), promised=plan["booked"])
ahead = [row for row in plan["booked"] if minute_of(row["climb_at"]) >= NOW]
same = plan_of(request)
check(same)
assert same["booked"] == ahead and same["changes"] == []
assert {row["status"] for row in same["begun"]} == {"past", "under_way"}

# Then a gust is forecast, and a fault is found.
winds[NOW - NOW % STEP + 4 * STEP] = 30
jobs["fault"] = {**jobs["job 0"], "priority": 1}
request["forecast"]["readings"] = [{"at": stamp(at), "wind": wind} for at, wind in winds.items()]
request["jobs"].append({"name": "fault", **jobs["fault"]})
replan = plan_of(request)
check(replan)
assert {row["status"] for row in replan["begun"]} >= {"recalled", "in_danger"}

given = {(row["job"], row["crew"], row["climb_at"]) for row in replan["booked"]}
broken = {row["job"] for row in replan["changes"]}
for row in ahead:
    assert ((row["job"], row["crew"], row["climb_at"]) in given) != (row["job"] in broken), row

due_down = {row["job"]: minute_of(row["down_at"]) for row in plan["booked"]}
for held, row in itertools.product(replan["begun"], replan["booked"]):
    if held["crew"] == row["crew"] or held["turbine"] == row["turbine"]:
        free_at = due_down[held["job"]] + travel(held["turbine"], row["turbine"])
        assert held["status"] != "in_danger", (held, row)
        assert minute_of(row["climb_at"]) >= max(NOW, free_at), (held, row)

# A margin changes only the recalled crews' times to start down, and each is still safe.
MARGIN = 10
cautious = plan_of({**request, "recall_margin_minutes": MARGIN})
assert cautious != replan
for row, plain in zip(cautious["begun"], replan["begun"]):
    if plain["status"] == "recalled":
        start, latest = minute_of(row["descend_by"]), minute_of(plain["descend_by"])
        assert max(NOW, latest - MARGIN) <= start <= latest, row
        descent = jobs[row["job"]]["descent"]
        for at in range(start - start % STEP, start + descent["minutes"] + STEP, STEP):
            assert at in winds and winds[at] < descent["wind_limit"], row
        row["descend_by"] = plain["descend_by"]
assert cautious == replan

# The next day, the crews that were in danger still are, except for one that's known to be down.
LATER = NOW + 1440
stuck = [row for row in replan["begun"] if row["status"] == "in_danger"]
assert len(stuck) >= 2
stuck.pop()["landed_at"] = stamp(LATER)
request.update(now=stamp(LATER), promised=replan["begun"] + replan["booked"])
next_day = plan_of(request)
check(next_day)
assert [row for row in next_day["begun"] if row["status"] == "in_danger"] == stuck
for held, row in itertools.product(stuck, next_day["booked"]):
    assert held["crew"] != row["crew"] and held["turbine"] != row["turbine"], (held, row)

# A shift inside another changes nothing, even if every job that's left has to be booked afresh.
request["promised"] = next_day["begun"]
afresh = plan_of(request)
shift_end = next(end for start, end in shifts if start <= LATER < end)
for crew in request["crews"]:
    crew["shifts"].append({"start": stamp(LATER), "end": stamp(shift_end)})
assert plan_of(request) == afresh
