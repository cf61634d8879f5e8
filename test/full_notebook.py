#!/usr/bin/env python3
"""Fills the largest notebook that's allowed through the built server, reads it after a restart, and clears it."""
import contextlib
import http.cookiejar
import json
import os
import subprocess
import tempfile
import time
import urllib.error
import urllib.request

URL = os.environ["URL"]
FIRST_RESULT = 1  # A comment says which of its attempt's results its screen showed.
browser = urllib.request.build_opener(urllib.request.HTTPCookieProcessor(http.cookiejar.CookieJar()))


def call(name, **arguments):
    headers = {"Content-Type": "application/json", "Origin": URL}
    request = urllib.request.Request(f"{URL}/_calls/{name}", json.dumps(arguments, ensure_ascii=False).encode(), headers)
    with browser.open(request, timeout=30) as reply:
        return json.loads(reply.read() or "null")


def wait_until_up():
    for _ in range(300):
        with contextlib.suppress(OSError), browser.open(f"{URL}/healthz", timeout=1):
            return
        time.sleep(0.1)
    raise SystemExit("the server didn't start")


@contextlib.contextmanager
def server(folder):
    settings = {"DATA": folder, "ADMIN_EMAIL": "tess@example.com", "ADMIN_PASSWORD": "a-long-password"}
    process = subprocess.Popen([os.environ["PROGRAM"]], env=os.environ | settings)
    try:
        wait_until_up()
        call("account/sign_in", email="tess@example.com", password="a-long-password")
        yield
    finally:
        process.terminate()
        process.wait()


def open_largest_dish():
    options = [{"id": i, "label": f"Option {i}"} for i in range(6)]
    variables = [{"id": i, "name": f"Variable {i}", "options": options, "start_id": 0} for i in range(6)]
    recipe = {"title": "Bread", "ingredients": "é" * 5000, "method": "é" * 5000, "variables": variables}
    dish_id = call("dishes/add", recipe=recipe)
    call("dishes/set_open", seen=call("dishes/get", id=dish_id), is_open=True)
    return dish_id, variables


def fill_notebook(dish_id, variables):
    """Changes only the first variable, which gives the most experiments. Higher options rate higher."""
    source_id = None
    for number in range(100):
        choices = [number % 6, 0, 0, 0, 0, 0]
        source_id = call("attempts/add", dish_id=dish_id, variables=variables, source_id=source_id, choices=choices)
        rated = {"choices": choices, "rating": number % 6 + 1, "notes": "🥖" * 2000}
        call("attempts/update", id=source_id, change={"was": {"choices": choices}, "now": rated})
        for _ in range(2):
            call("comments/add", attempt_id=source_id, times_rated=FIRST_RESULT, text="🥖" * 2000)


def clear_notebook(dish_id, attempts):
    """Takes back every rating, the newest last, since all the other attempts led to that one."""
    for attempt in attempts:
        assert call("plans/list", dish_id=dish_id)["plans"] == []
        entry = attempt["entry"]
        call("attempts/update", id=attempt["id"], change={"was": entry, "now": entry | {"rating": None}})

    began = time.monotonic()
    assert call("plans/clear", dish_id=dish_id, seen=call("plans/list", dish_id=dish_id)["plans"]) == 100
    print(f"listing and clearing the plans took {time.monotonic() - began:.3f} s")


def refusal(name, **arguments):
    try:
        call(name, **arguments)
    except urllib.error.HTTPError as error:
        return error.read().decode()
    raise SystemExit(f"{name} wasn't refused")


with tempfile.TemporaryDirectory() as parent:
    with server(f"{parent}/data"):
        dish_id, variables = open_largest_dish()
        fill_notebook(dish_id, variables)

    with server(f"{parent}/data"):
        began = time.monotonic()
        overview = call("classroom/overview", dish_id=dish_id)
        print(f"the class's overview took {time.monotonic() - began:.3f} s")
        assert overview["students"][0]["tested"] == [True] + [False] * 5, overview["students"]
        assert [votes["for_second"] for votes in overview["votes"]] == [1] * 15, overview["votes"]
        summary = overview["students"][0]["summary"]
        assert summary["best"] == {"choices": [5, 0, 0, 0, 0, 0], "total": 96, "count": 16, "latest": 95}, summary
        assert len(summary["untried"]) == 30, summary
        attempts = call("notebooks/mine", dish_id=dish_id)["attempts"]
        assert [attempt["comment_count"] for attempt in attempts] == [2] * 100
        assert "200 of your own comments" in refusal("comments/add", attempt_id=attempts[0]["id"], times_rated=FIRST_RESULT, text="And")
        clear_notebook(dish_id, attempts)

    with server(f"{parent}/data"):
        assert call("notebooks/mine", dish_id=dish_id)["attempts"] == []
