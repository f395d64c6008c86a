#!/usr/bin/env python3
"""Runs the built server on the largest catalog that it allows, and kills it to see what it kept.

PROGRAM is the server, and PORT is a free port. HIRES sets how many hires there are
while the lists are timed. The rest are added last, to reach the limit.
"""
import datetime
import http.client
import json
import os
import subprocess
import time

TASKS = 1000
MAX_HIRES = 10_000
HIRES = int(os.environ.get("HIRES", 200))
PASSWORD = "a long password for tests"
slowest = {}


def start():
    settings = {**os.environ, "ADMIN_NAME": "pat", "ADMIN_PASSWORD": PASSWORD}
    server = subprocess.Popen(
        [os.environ["PROGRAM"]], env=settings, stdout=subprocess.PIPE, stderr=open("log", "a")
    )
    assert server.stdout.readline(), "the server didn't start"
    return server


def call(token, route, *values, body=None, status=200):
    method, path = route.format(*values).split(" ")
    headers = {"content-type": "application/json"}
    if token:
        headers["authorization"] = f"Bearer {token}"
    began = time.monotonic()
    connection = http.client.HTTPConnection("127.0.0.1", int(os.environ["PORT"]), timeout=60)
    connection.request(method, path, None if body is None else json.dumps(body), headers)
    reply = connection.getresponse()
    text = reply.read()
    connection.close()
    slowest[route] = max(slowest.get(route, 0), time.monotonic() - began)
    assert reply.status == status, (method, path, reply.status, text[:300])
    return json.loads(text) if text else None


def log_in(name):
    return call(None, "POST /login", body={"name": name, "password": PASSWORD})["token"]


def invite(pat, name, teams=()):
    return call(pat, "POST /people", body={"name": name, "teams": teams}, status=201)


def join(person):
    call(None, "POST /join", body={"code": person["code"], "password": PASSWORD}, status=204)
    return log_in(person["name"])


def task_id(number):
    return f"{number:064}"


def largest_task(number):
    """The first 100 are a technician's, and each of the rest waits for the 50 before it."""
    others = [{"job": "j" * 64, "site": "s" * 64, "contract": task_id(n)} for n in range(49)]
    is_technicians = number < 100
    return {
        "title": "t" * 200,
        "details": "d" * 4000,
        "minutes": 120,
        "prerequisites": [] if is_technicians else [task_id(n) for n in range(number - 50, number)],
        "audience": others + [{}],
        "responsible": {"team": "it"} if is_technicians else "hire",
        "due_day": number,
        "once_per": ["job", "contract"],
    }


def add_hire(pat, manager, number, status=201):
    hire = invite(pat, f"hire{number}")
    terms = {"job": "j" * 64, "site": "s" * 64, "contract": "temp", "start": "2020-01-06"}
    week = dict.fromkeys(["mon", "tue", "wed", "thu", "fri", "sat", "sun"], 120)
    body = {"id": hire["id"], "manager": manager["id"], "week": week, **terms}
    call(pat, "POST /hires", body=body, status=status)
    return hire


def fill(pat, manager):
    hires = [add_hire(pat, manager, number) for number in range(HIRES)]
    for number in range(TASKS):
        call(pat, "PUT /tasks/{}", task_id(number), body=largest_task(number), status=201)
    call(pat, "PUT /tasks/{}", "one-too-many", body=largest_task(0), status=409)
    return hires[0]


def correct_every_day(ann, ann_id, task):
    """Stops short of the oldest day, which midnight could put out of reach."""
    today = datetime.datetime.now(datetime.timezone.utc).date()
    for back in range(60):
        date = today - datetime.timedelta(back)
        route = "PUT /hires/{}/tasks/{}/time/{}"
        call(ann, route, ann_id, task, date, body={"minutes": 1}, status=204)


def move_and_return(pat, hire_id, finished):
    """A new contract restarts every clock, and leaves all of the work behind."""
    away, before = {"contract": "c" * 64}, call(pat, "GET /hires/{}/path", hire_id)["steps"]
    preview = call(pat, "PATCH /hires/{}?preview=true", hire_id, body=away)
    assert len(preview["redo"]) == finished and preview["kept"] == [] and preview["ready_on"]
    assert call(pat, "PATCH /hires/{}", hire_id, body=away)["redo"] == preview["redo"]
    steps = call(pat, "GET /hires/{}/path", hire_id)["steps"]
    assert sum(len(step["earlier"]) for step in steps) == finished
    assert not any(step["logged"] for step in steps)

    call(pat, "PATCH /hires/{}", hire_id, body={"contract": "temp"})
    for was, step in zip(before, call(pat, "GET /hires/{}/path", hire_id)["steps"], strict=True):
        assert step["due"] > was["due"] and {**step, "due": was["due"]} == was


def reuse_last_id(pat, hire):
    """Only this hire has work under the id, so all of those before them are looked at."""
    last, task = task_id(TASKS - 1), {**largest_task(TASKS - 1), "prerequisites": []}
    call(pat, "PUT /tasks/{}", last, body=task)
    call(join(hire), "PUT /hires/{}/tasks/{}/done", hire["id"], last, status=204)
    call(pat, "DELETE /tasks/{}", last, status=204)
    assert call(pat, "PUT /tasks/{}", last, body=task, status=409)["error"] == "id_has_work"
    call(pat, "PUT /tasks/{}?restore=true", last, body=task, status=201)


def rename_job(pat, hire_id):
    """Every hire and every task has this job, and all of the work is once per job."""
    before = call(pat, "GET /hires/{}/path", hire_id)
    reply = call(pat, "POST /renames", body={"field": "job", "from": "j" * 64, "to": "k" * 64})
    assert reply == {"hires": MAX_HIRES, "tasks": [task_id(n) for n in range(TASKS)]}
    assert call(pat, "GET /hires/{}", hire_id)["job"] == "k" * 64
    assert call(pat, "GET /tasks/{}", task_id(0))["audience"][0]["job"] == "k" * 64
    assert call(pat, "GET /hires/{}/path", hire_id) == before


def main():
    server = start()
    try:
        pat = log_in("pat")
        tess = join(invite(pat, "tess", ["it"]))
        manager = invite(pat, "max")
        hire = fill(pat, manager)
        ann, ann_id = join(hire), hire["id"]

        assert call(tess, "GET /work?skip=10000&limit=200")["total"] == 100 * HIRES
        assert len(call(pat, "GET /hires?limit=200")["hires"]) == min(HIRES, 200)
        assert call(pat, "GET /tasks?limit=200")["tasks"]
        assert call(ann, "GET /hires/{}/plan", ann_id)["tasks"] == []
        assert len(call(ann, "GET /hires/{}/outlook", ann_id)["also_held_up_by"]) == 49
        for number in range(100):
            call(tess, "PUT /hires/{}/tasks/{}/done", ann_id, task_id(number), status=204)
        assert len(call(pat, "PATCH /hires/{}", ann_id, body={"site": "york"})["kept"]) == 100

        server.kill()
        server.wait()
        server = start()
        assert len(call(ann, "GET /hires/{}/path", ann_id)["steps"]) == TASKS
        plan = call(ann, "GET /hires/{}/plan", ann_id)
        assert [slot["task"] for slot in plan["tasks"]] == [task_id(100)]
        assert len(call(ann, "GET /hires/{}/outlook", ann_id)["held_up_by"]) == TASKS - 100
        call(tess, "DELETE /hires/{}/tasks/{}/done", ann_id, task_id(0), status=204)
        correct_every_day(ann, ann_id, task_id(100))
        steps = call(ann, "GET /hires/{}/path", ann_id)["steps"]
        assert sum(len(step["logged"]) for step in steps) == 60
        move_and_return(pat, ann_id, finished=99)

        for number in range(HIRES, MAX_HIRES):
            hire = add_hire(pat, manager, number)
        add_hire(pat, manager, MAX_HIRES, status=409)
        reuse_last_id(pat, hire)
        rename_job(pat, ann_id)

        server.terminate()
        assert server.wait(30) == 0, "the server didn't stop cleanly"
    finally:
        server.kill()
        for route, seconds in slowest.items():
            print(f"{seconds:7.3f} s  {route}")


main()
