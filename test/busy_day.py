#!/usr/bin/env python3
"""Has many students answer at once on the built server, kills it, and checks the office's counts.
The bursar then publishes routes that change many results, which the store's rules check one by one,
and then routes that are far larger. Every case is then decided and reopened, for the spreadsheet.
The office then overrules every answer. Last, 1,000 new students qualify under large routes, and are
granted their waivers at once.

Set STUDENTS to try more of them.
"""
import csv
import http.client
import json
import os
import re
import subprocess
import tempfile
import time
from concurrent.futures import ThreadPoolExecutor

PORT = int(os.environ["PORT"])
EACH_KIND = int(os.environ.get("STUDENTS", 600)) // 3
LARGEST_PAGE = 1000
PASSWORD = "a long enough password"


class Person:
    def __init__(self, number=0):
        # The server limits sign-ups from one address, so students come from several local ones.
        self.source = (f"127.0.0.{1 + number // 250}", 0)
        self.cookie = ""
        self.presses = []

    def request(self, method, path, content=None):
        connection = http.client.HTTPConnection("127.0.0.1", PORT, 60, self.source)
        headers = {"content-type": "application/json", "cookie": self.cookie}
        connection.request(method, path, content, headers)
        reply = connection.getresponse()
        body = reply.read()
        connection.close()
        assert reply.status == 200, (path, reply.status, body)
        self.cookie = reply.getheader("set-cookie", self.cookie).split(";")[0]
        return body

    def call(self, export, **arguments):
        content = json.dumps(arguments, ensure_ascii=False).encode()
        return json.loads(self.request("POST", f"/_calls/{export}", content))

    def press(self, question, answer):
        """Every press is from one tab, whose screen has shown none of them."""
        origin = {"id": len(self.presses), "earlier": self.presses}
        seen = {"question": question, "press_count": 0}
        self.call("cases/answer", seen=seen, answer=answer, origin=origin)
        self.presses.append(origin["id"])


def wait_for(attempt):
    for _ in range(60_000):
        if found := attempt():
            return found
        time.sleep(0.001)
    raise TimeoutError


def is_up():
    try:
        connection = http.client.HTTPConnection("127.0.0.1", PORT, 5)
        connection.request("GET", "/healthz")
        return connection.getresponse().status == 200
    except OSError:
        return False


def start(folder):
    settings = {
        "DATA": f"{folder}/data",
        "SMTP": "log",
        "ADMIN_EMAIL": "b@example.com",
        "ADMIN_PASSWORD": PASSWORD,
    }
    with open(f"{folder}/log", "a") as log:
        return subprocess.Popen([os.environ["PROGRAM"]], env=os.environ | settings, stderr=log)


def next_code(log):
    """Reads on through the server's log, where it prints each mail.

    A line that the server is still writing is left for the next call.
    """
    for line in log:
        if not line.endswith(b"\n"):
            log.seek(-len(line), os.SEEK_CUR)
            break
        if found := re.search(rb"mail: +(\w{4}-\w{4}-\w{4})$", line):
            return found[1].decode()
    return None


def ask_to_join(number, log):
    student = Person(number)
    details = {"name": f"Student {number}", "email": f"s{number}@example.com", "password": PASSWORD}
    student.call("account/join", **details)
    return student, details | {"code": wait_for(lambda: next_code(log))}


def enter_code(student, details):
    student.call("account/join", **details)
    return student


def joined(numbers, log):
    """Students ask one at a time, since the log doesn't keep the lines of a mail together.

    Each enters the code while the next one asks. One worker keeps them in order.
    """
    with ThreadPoolExecutor(1) as pool:
        joining = [pool.submit(enter_code, *ask_to_join(number, log)) for number in numbers]
    return [it.result() for it in joining]


def apply(student, number, conditions):
    """A third of the students qualify, a third don't, and a third aren't sure."""
    answers = [[it["met_by"] for it in conditions], ["no"], ["not_sure"] * len(conditions)][number % 3]
    for condition, answer in zip(conditions, answers):
        student.press(condition["question"], answer)


def try_a_tireless_tab(student, question):
    """Each press names all of its tab's earlier ones. This changes an answer, and changes it back."""
    student.presses = [2**48 - number for number in range(20_000)] + student.presses
    began = time.monotonic()
    for answer in ["no", "yes"]:
        student.press(question, answer)
        assert student.call("cases/mine")["file"]["answers"][question] == answer
    print(f"After 20,000 presses in one tab, another took {(time.monotonic() - began) / 2:.3f} s.")


def reword_first_question(bursar):
    """It's on every route, so this leaves every student undecided."""
    row = bursar.call("draft/workbench")["conditions"][0]
    reworded = row["condition"] | {"question": "Are you studying here full time?"}
    bursar.call("draft/change_condition", id=row["id"], change={"was": row["condition"], "now": reworded})
    routes = bursar.call("draft/workbench")["routes"]
    began = time.monotonic()
    bursar.call("publishing/publish", seen={"routes": routes, "replaces": 1})
    print(f"Changing {2 * EACH_KIND} results took {time.monotonic() - began:.3f} s.")


def publish(bursar):
    replaces = bursar.call("editions/current")["number"]
    routes = bursar.call("draft/workbench")["routes"]
    bursar.call("publishing/publish", seen={"routes": routes, "replaces": replaces})


def draft_more_routes(bursar, count, length):
    """Each has `length` conditions of its own, with the longest words that are allowed."""
    letter = "語"
    for route in range(count):
        for number in range(length):
            question = f"{route} {number} ".ljust(200, letter)
            bursar.call("draft/add_condition", condition={"question": question, "hint": letter * 500})
        ids = [it["id"] for it in bursar.call("draft/workbench")["conditions"][-length:]]
        bursar.call("draft/add_route", plan={"name": f"Route {route}", "condition_ids": ids})


def try_large_routes(bursar, count, length):
    """Makes every call that goes through all the cases, and then goes back to the smaller routes.

    These routes take 500 KB, so a copy of them for each case is more than a request may hold.
    """
    small = bursar.call("draft/workbench")
    draft_more_routes(bursar, count, length)
    publish(bursar)
    began = time.monotonic()
    for pile in ["ready", "undecided", "unread", "decided"]:
        queue = bursar.call("queue/list", pile=pile, query={})
        assert queue["page"]["total"] == (3 * EACH_KIND if pile == "undecided" else 0), queue
    print(f"With {count} more routes of {length}, the list took {(time.monotonic() - began) / 4:.3f} s.")
    assert len(bursar.request("GET", "/decisions.csv").splitlines()) == 1

    large = bursar.call("draft/workbench")
    for route in large["plans"][len(small["plans"]) :]:
        bursar.call("draft/remove_route", seen=route)
    for condition in large["conditions"][len(small["conditions"]) :]:
        bursar.call("draft/remove_condition", seen=condition)
    assert bursar.call("publishing/impact") == []
    publish(bursar)


def beside(student, signed_in):
    """So many calls from the bursar's one address would use up its ports."""
    bursar = Person()
    bursar.source, bursar.cookie = student.source, signed_in.cookie
    return bursar


def refuse_and_reopen(signed_in, student, question):
    bursar = beside(student, signed_in)
    student.press(question, "no")
    basis = bursar.call("decisions/review", id=student.call("cases/mine")["file"]["student_id"])["basis"]
    bursar.call("decisions/decide", seen=basis, outcome="refused", note="語" * 2000)
    bursar.call("decisions/reopen", seen=basis, reason="語" * 2000)


def try_full_spreadsheet(bursar, students):
    """Each row of a reopened case is read from its history, which is on disk."""
    question = bursar.call("draft/workbench")["conditions"][0]["condition"]["question"]
    with ThreadPoolExecutor(8) as pool:
        list(pool.map(lambda student: refuse_and_reopen(bursar, student, question), students))

    began = time.monotonic()
    _, *rows = csv.reader(bursar.request("GET", "/decisions.csv").decode().splitlines())
    print(f"The spreadsheet of {len(rows)} reopened cases took {time.monotonic() - began:.3f} s.")
    expected = [(f"Student {number}", "reopened", "refused") for number in range(len(students))]
    assert [(row[0], row[2], row[6]) for row in rows] == expected


def overrule(signed_in, student, first_question):
    bursar = beside(student, signed_in)
    student.press(first_question, "yes")
    case = student.call("cases/mine")["file"]
    for condition in case["routes"][0]["conditions"]:
        if condition["question"] in case["answers"]:
            seen = {"student_id": case["student_id"], "question": condition["question"]}
            finding = "no" if condition["met_by"] == "yes" else "yes"
            bursar.call("checks/record", seen=seen, finding=finding, source="語" * 500)


def try_many_checks(bursar, students):
    """Each check has the longest source that's allowed, and every case has to wait for objections."""
    question = bursar.call("draft/workbench")["conditions"][0]["condition"]["question"]
    with ThreadPoolExecutor(8) as pool:
        list(pool.map(lambda student: overrule(bursar, student, question), students))

    began = time.monotonic()
    queue = bursar.call("queue/list", pile="ready", query={})
    print(f"The list of {len(students)} checked cases took {time.monotonic() - began:.3f} s.")
    assert queue["ready"] == len(students), queue
    assert all(row["refusable_from"] for row in queue["page"]["rows"]), queue
    assert bursar.call("publishing/impact") == []


def try_granting_a_page(bursar, students):
    """The largest page is sent twice, with the longest note that's allowed."""
    draft_more_routes(bursar, 20, 12)
    publish(bursar)
    conditions = bursar.call("editions/current")["routes"][0]["conditions"]
    with ThreadPoolExecutor(8) as pool:
        list(pool.map(lambda student: apply(student, 0, conditions), students))

    query = {"sort": "stage", "page_size": LARGEST_PAGE}
    seen = [it["basis"] for it in bursar.call("queue/list", pile="ready", query=query)["candidates"]]
    began = time.monotonic()
    tally = bursar.call("decisions/grant_listed", seen=seen, note="🎓" * 2000)
    print(f"Granting {len(seen)} waivers took {time.monotonic() - began:.3f} s.")
    assert tally == {"granted": len(students), "passed_over": []}, tally
    tally = bursar.call("decisions/grant_listed", seen=seen, note="🎓" * 2000)
    assert (tally["granted"], len(tally["passed_over"])) == (0, len(students)), tally

    queue = bursar.call("queue/list", pile="ready", query=query)
    assert (queue["decided"], queue["candidates"]) == (len(students), []), queue


def main(folder):
    server = start(folder)
    try:
        wait_for(is_up)
        bursar = Person()
        bursar.call("account/sign_in", email="b@example.com", password=PASSWORD)
        bursar.call("publishing/load_example")
        routes = bursar.call("draft/workbench")["routes"]
        bursar.call("publishing/publish", seen={"routes": routes, "replaces": 0})
        with open(f"{folder}/log", "rb") as log:
            students = joined(range(3 * EACH_KIND), log)
        conditions = routes[0]["conditions"]
        with ThreadPoolExecutor(8) as pool:
            list(pool.map(lambda n: apply(students[n], n, conditions), range(len(students))))

        server.kill()
        server.wait()
        server = start(folder)
        wait_for(is_up)
        try_a_tireless_tab(students[0], conditions[0]["question"])
        began = time.monotonic()
        queue = bursar.call("queue/list", pile="ready", query={})
        print(f"The list of {3 * EACH_KIND} cases took {time.monotonic() - began:.3f} s.")
        assert (queue["ready"], queue["undecided"]) == (2 * EACH_KIND, EACH_KIND), queue
        assert [it["students"] for it in queue["holdups"]] == [EACH_KIND] * 4, queue
        reword_first_question(bursar)
        queue = bursar.call("queue/list", pile="ready", query={})
        assert (queue["ready"], queue["undecided"]) == (0, 3 * EACH_KIND), queue

        for count, length in [(20, 12), (60, 4), (2, 120)]:
            try_large_routes(bursar, count, length)
        try_full_spreadsheet(bursar, students)
        try_many_checks(bursar, students)
        with open(f"{folder}/log", "rb") as log:
            log.seek(0, os.SEEK_END)
            newcomers = joined(range(len(students), len(students) + LARGEST_PAGE), log)
        try_granting_a_page(bursar, newcomers)
    finally:
        server.kill()
        server.wait()


with tempfile.TemporaryDirectory() as temporary:
    main(temporary)
