#!/usr/bin/env python3
"""Fills two plans with the longest texts and most citations, kills the server, and restarts it."""
import json
import os
import pathlib
import re
import subprocess
import time
import urllib.error
import urllib.request

admin, lea, bo = (
    urllib.request.build_opener(
        urllib.request.ProxyHandler({}), urllib.request.HTTPCookieProcessor()
    )
    for _ in range(3)
)
password = "a-long-password"
joining = (pathlib.Path(__file__).parent / "../share/joining.stet").read_text()
anyone_may_join = "anyone_may_join = true" in joining


def call(export, browser=lea, **arguments):
    request = urllib.request.Request(
        f"{os.environ['URL']}/_calls/{export}",
        json.dumps(arguments).encode(),
        {"content-type": "application/json", "origin": os.environ["URL"]},
    )
    return json.load(browser.open(request, timeout=30))


def eventually(attempt):
    for _ in range(300):
        try:
            if found := attempt():
                return found
        except OSError:
            pass
        time.sleep(0.1)
    raise TimeoutError(open("server.log").read())


def serve(scene, **settings):
    with open("server.log", "w") as log:
        server = subprocess.Popen(
            [os.environ["PROGRAM"]], env=os.environ | settings, stdout=log, stderr=log
        )
    try:
        eventually(lambda: lea.open(f"{os.environ['URL']}/healthz", timeout=5))
        return scene()
    finally:
        server.kill()
        server.wait()


def mailed_codes():
    found = re.findall(r"mail: +(?:(\w+-\w+-\w+)|\S+/reset#(\w+))", open("server.log").read())
    return [to_join or in_link for to_join, in_link in found]


def code_mailed_by(export, browser, **arguments):
    earlier = len(mailed_codes())
    call(export, browser, **arguments)
    return eventually(lambda: mailed_codes()[earlier:])[0]


def invite(browser, name):
    email = f"{name}@example.com"
    call("account/sign_in", admin, email="admin@example.com", password=password)
    code = code_mailed_by("people/invite", admin, name=name, email=email, role="member")
    call("reset/set_password", browser, code=code, password=password)
    call("account/sign_in", browser, email=email, password=password)


def join(browser, name):
    account = {"name": name, "email": f"{name}@example.com", "password": password}
    if anyone_may_join:
        code = code_mailed_by("account/join", browser, **account, code=None)
        call("account/join", browser, **account, code=code)
    else:
        assert "need an invitation" in refusal("account/join", browser, 403, **account, code=None)
        invite(browser, name)


def refusal(export, browser, status=400, **arguments):
    try:
        call(export, browser, **arguments)
    except urllib.error.HTTPError as error:
        assert error.code == status
        return error.read().decode()
    raise AssertionError(f"{export} wasn't refused")


def start_plan():
    theorem = "𝔊" * 2000
    plan_id = call("plans/start", heading={"title": "𝔊" * 120, "theorem": theorem})
    for letter in "abcdef":
        meaning = {"name": letter * 20, "definition": "𝔊" * 500}
        call("properties/add", plan_id=plan_id, meaning=meaning)
    properties = call("boards/one", plan_id=plan_id)["properties"]
    return plan_id, {"theorem": theorem, "properties": properties}


def fill_plan():
    invite(lea, "lea")
    join(bo, "bo")
    plan_id, terms = start_plan()
    call("teams/ask_to_join", bo, plan_id=plan_id)
    bo_id = call("teams/applicants", plan_id=plan_id)[0]["id"]
    call("teams/let_in", plan_id=plan_id, person_id=bo_id)
    citable = []
    for cell in range(64):
        pattern = {"marks": ["yes" if cell >> slot & 1 else "no" for slot in range(6)]}
        scope = {"pattern": pattern, "note": "𝔊" * 2000, "citations": citable[-20:]}
        argument = {"pattern": pattern, "reason": "𝔊" * 2000}
        call("cases/add", bo, plan_id=plan_id, terms=terms, scope=scope)
        call("impossibilities/add", plan_id=plan_id, terms=terms, argument=argument)
        citable.append({"entry": {"case": cell + 1}, "pattern": pattern})

    def cases(browser=bo):
        return call("boards/one", browser, plan_id=plan_id)["cases"]

    def refusal_to_cite(case, citations):
        change = {"was": case["scope"], "now": case["scope"] | {"citations": citations}}
        edit = {"number": case["number"], "warned_of": [], "change": change}
        return refusal("cases/revise", bo, plan_id=plan_id, terms=terms, **edit)

    first, *_, last = cases()
    assert "Cite up to 20" in refusal_to_cite(last, citable[42:63])
    assert "each once" in refusal_to_cite(last, [citable[0]] * 2)
    assert "a circle of Cases 1, 64, 44, 24 and 4," in refusal_to_cite(first, citable[-1:])

    # Bo proves his cases, with the one that they all rest on last.
    for case in reversed(cases()):
        if case == first:
            assert [it["progress"] for it in cases()] == ["working"] + ["conditional"] * 63
        call("cases/set_proved", bo, plan_id=plan_id, terms=terms, seen=case, is_proved=True)
    assert all(case["progress"] == "proved" for case in cases())

    # He leaves, and Lea sets each of them aside.
    call("teams/remove", bo, plan_id=plan_id, person_id=bo_id)
    for cell, case in enumerate(cases(lea)):
        verdict = {"seen": case, "warned_of": [cell], "objection": "𝔊" * 2000}
        call("cases/set_aside", plan_id=plan_id, terms=terms, **verdict)
    return call("boards/one", plan_id=plan_id)


def split_one_case_into_64():
    plan_id, terms = start_plan()
    everything = {"marks": ["either"] * 6}
    argument = {"pattern": everything, "reason": "𝔊" * 2000}
    citations = []
    for _ in range(20):
        number = call("impossibilities/add", plan_id=plan_id, terms=terms, argument=argument)
        citations.append({"entry": {"impossibility": number}, "pattern": everything})
    scope = {"pattern": everything, "note": "𝔊" * 2000, "citations": citations}
    call("cases/add", plan_id=plan_id, terms=terms, scope=scope)

    def cases_as_marked():
        shown = call("boards/one", plan_id=plan_id)["cases"]
        return [it | {"progress": "proved"} if it["progress"] == "conditional" else it for it in shown]

    [whole] = cases_as_marked()
    call("cases/set_proved", plan_id=plan_id, terms=terms, seen=whole, is_proved=True)
    for slot in range(6):
        for case in cases_as_marked():
            call("cases/split", plan_id=plan_id, terms=terms, seen=case, slot=slot)

    for cell, case in zip(range(64), cases_as_marked(), strict=True):
        pattern = {"marks": ["no" if cell >> slot & 1 else "yes" for slot in range(6)]}
        assert case["scope"] == scope | {"pattern": pattern} and case["progress"] == "proved"
    return call("boards/one", plan_id=plan_id)


settings = {"SMTP": "log", "ADMIN_EMAIL": "admin@example.com", "ADMIN_PASSWORD": password}
board, split_board = serve(lambda: (fill_plan(), split_one_case_into_64()), **settings)
assert len(board["cases"]) == len(board["impossibilities"]) == 64
assert all(case["progress"] == {"set_aside": "𝔊" * 2000} for case in board["cases"])
assert serve(lambda: call("boards/mine")) == [split_board, board]
