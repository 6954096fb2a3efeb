#!/usr/bin/env python3
"""Fills a plan with the longest texts, kills the built server, and restarts it with no settings."""
import json
import os
import re
import subprocess
import time
import urllib.request

browser = urllib.request.build_opener(
    urllib.request.ProxyHandler({}), urllib.request.HTTPCookieProcessor()
)


def call(export, **arguments):
    request = urllib.request.Request(
        f"{os.environ['URL']}/_calls/{export}",
        json.dumps(arguments).encode(),
        {"content-type": "application/json", "origin": os.environ["URL"]},
    )
    return json.load(browser.open(request, timeout=30))


def eventually(attempt):
    for _ in range(300):
        try:
            if found := attempt():
                return found
        except OSError:
            pass
        time.sleep(0.1)
    raise TimeoutError(open("server.log").read())


def serve(scene, **settings):
    with open("server.log", "w") as log:
        server = subprocess.Popen(
            [os.environ["PROGRAM"]], env=os.environ | settings, stdout=log, stderr=log
        )
    try:
        eventually(lambda: browser.open(f"{os.environ['URL']}/healthz", timeout=5))
        return scene()
    finally:
        server.kill()
        server.wait()


def join():
    account = {"name": "Lea", "email": "lea@example.com", "password": "a-long-password"}
    call("account/join", **account, code=None)
    mailed = eventually(lambda: re.search(r"mail: +(\w+-\w+-\w+)", open("server.log").read()))
    call("account/join", **account, code=mailed[1])


def fill_plan():
    join()
    theorem = "𝔊" * 2000
    plan_id = call("plans/start", heading={"title": "𝔊" * 120, "theorem": theorem})
    for letter in "abcdef":
        meaning = {"name": letter * 20, "definition": "𝔊" * 500}
        call("properties/add", plan_id=plan_id, meaning=meaning)

    terms = {"theorem": theorem, "properties": call("boards/one", plan_id=plan_id)["properties"]}
    for cell in range(64):
        pattern = {"marks": ["yes" if cell >> slot & 1 else "no" for slot in range(6)]}
        scope = {"pattern": pattern, "note": "𝔊" * 2000}
        argument = {"pattern": pattern, "reason": "𝔊" * 2000}
        call("cases/add", plan_id=plan_id, terms=terms, scope=scope)
        call("impossibilities/add", plan_id=plan_id, terms=terms, argument=argument)
    return call("boards/one", plan_id=plan_id)


board = serve(fill_plan, SMTP="log")
assert len(board["cases"]) == len(board["impossibilities"]) == 64
assert serve(lambda: call("boards/mine")) == [board]
