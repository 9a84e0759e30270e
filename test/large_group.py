#!/usr/bin/env python3
# Runs the built server with a large group's work in it, and publishes the longest edition that the
# group could write. Then takes the largest round from opening to publishing, across a restart,
# and takes all of its characters out.
import contextlib, http.client, json, os, re, subprocess, time
from concurrent.futures import ThreadPoolExecutor

SCHOLARS, CHARACTERS = 15, 400
PASSWORD = "a-long-password"


class Client:
    def __init__(self):
        self.headers = {"content-type": "application/json", "origin": os.environ["URL"]}

    def call(self, export, status=200, **arguments):
        connection = http.client.HTTPConnection("127.0.0.1", int(os.environ["PORT"]), timeout=60)
        sent = json.dumps(arguments, ensure_ascii=False).encode()  # as a browser sends it
        connection.request("POST", f"/_calls/{export}", sent, self.headers)
        reply = connection.getresponse()
        body = reply.read()
        connection.close()
        assert reply.status == status, (export, reply.status, body[:300])
        if cookies := reply.headers.get_all("set-cookie"):
            self.headers["cookie"] = "; ".join(cookie.split(";")[0] for cookie in cookies)
        return json.loads(body)


def signed_in(name):
    client = Client()
    client.call("account/sign_in", email=f"{name}@example.com", password=PASSWORD)
    return client


def logged(pattern, position=0):
    for _ in range(600):
        found = re.findall(pattern, open("server.log").read())
        if len(found) > position:
            return found[position]
        time.sleep(0.05)
    raise AssertionError(f"the server never logged {pattern}")


def invited(admin, number):
    name = f"scholar{number}"
    admin.call("people/invite", name=name, email=f"{name}@example.com", role="scholar")
    code = logged(r"/reset#([\w.-]+)", number)
    Client().call("reset/set_password", code=code, password=PASSWORD)
    return signed_in(name)


def study(admin, scholars, number):
    word = {"glyph": chr(0x4E00 + number), "meaning": "義" * 60, "period": "middle_chinese"}
    id = admin.call("characters/add", word=word, sources="源" * 1000)
    for i, scholar in enumerate(scholars):
        reading = {"initial": "ɕ" * 24, "final": str(max(i, 1)).ljust(24, "ŋ"), "tone": "平" * 24}
        proposal = {"reading": reading, "evidence": "證" * 600}
        scholar.call("readings/save", id=id, change={"now": proposal})
    seen = {"ballots": admin.call("characters/one", id=id)["ballots"], "edition_count": 0}
    admin.call("publishing/publish", id=id, seen=seen, choice="whole", reason="理" * 2000)


def timed(client, export, **arguments):
    start = time.monotonic()
    result = client.call(export, **arguments)
    print(f"{export}: {time.monotonic() - start:.2f} s")
    return result


def check_characters(admin, scholars):
    with ThreadPoolExecutor(8) as pool:
        list(pool.map(lambda number: study(admin, scholars, number), range(CHARACTERS)))

    listed = timed(admin, "overview/list")["characters"]
    assert len(listed) == CHARACTERS
    assert all(row["published"]["minority_readings"] == SCHOLARS - 2 for row in listed)
    assert timed(admin, "handbook/leaf", page=2)["total"] == CHARACTERS
    assert len(timed(admin, "handbook/sheet").splitlines()) == 1 + CHARACTERS * (1 + SCHOLARS)


def fill_worksheet(scholar, id, lines):
    saved = {row["id"]: row.get("own") for row in scholar.call("worksheet/sheet", id=id)["rows"]}
    rows = {}
    for cells in scholar.call("worksheet/read_paste", id=id, pasted="\r\n".join(lines)):
        character_id = cells.pop("id")
        rows[character_id] = {"was": saved[character_id], "cells": cells}
    scholar.call("worksheet/save", id=id, rows=rows)


def prepare_round(admin, scholars):
    words = [f"{chr(0x20000 + number)}\t{'義' * 60}" for number in range(201)]
    opening = {"title": "韻" * 60, "period": "middle_chinese"}
    admin.call("rounds/open", status=400, pasted="\n".join(words), **opening)
    id = timed(admin, "rounds/open", pasted="\n".join(words[:200]), **opening)

    # These take four bytes each. The second save also sends the first's text, so it's the largest.
    for sign in "𠀀𠀁":
        lines = ["\t".join([word, *[sign * 24] * 3, sign * 600]) for word in words[:200]]
        with ThreadPoolExecutor(SCHOLARS) as pool:
            list(pool.map(lambda scholar: fill_worksheet(scholar, id, lines), scholars))
    return id


def finish_round(admin, id):
    progress = timed(admin, "round_views/one", id=id)["progress"]
    assert [scholar["entered"] for scholar in progress] == [200] * SCHOLARS
    assert admin.call("agenda/items", id=id) == []
    assert sum(row["is_sealed"] for row in admin.call("overview/list")["characters"]) == 200

    admin.call("rounds/close", id=id)
    ticked = {item["id"]: item["fingerprint"] for item in timed(admin, "agenda/items", id=id)}
    timed(admin, "agenda/publish_together", id=id, ticked=ticked)
    assert admin.call("handbook/leaf", page=1)["total"] == CHARACTERS + 200
    assert timed(admin, "handbook/sheet").count("𠀁" * 600) == 200 * SCHOLARS


def empty_round(admin, id):
    sheet = admin.call("handbook/sheet")
    ids = [character["id"] for character in admin.call("round_views/one", id=id)["characters"]]
    assert timed(admin, "rounds/take_out", id=id, character_id=ids.pop(100)) is False
    assert [item["id"] for item in admin.call("agenda/items", id=id)] == ids
    emptied = [admin.call("rounds/take_out", id=id, character_id=other) for other in ids]
    assert emptied == [False] * 198 + [True]
    assert admin.call("round_views/list")["rounds"] == []
    assert admin.call("handbook/sheet") == sheet


@contextlib.contextmanager
def running_server():
    settings = dict(os.environ, SMTP="log", ADMIN_EMAIL="admin@example.com", ADMIN_PASSWORD=PASSWORD)
    with open("server.log", "w") as log:
        server = subprocess.Popen([os.environ["PROGRAM"]], env=settings, stdout=log, stderr=log)
        try:
            logged("listening")
            yield signed_in("admin")
        finally:
            server.terminate()
            server.wait()


with running_server() as admin:
    scholars = [invited(admin, number) for number in range(SCHOLARS)]
    check_characters(admin, scholars)
    round_id = prepare_round(admin, scholars)
with running_server() as admin:
    finish_round(admin, round_id)
    empty_round(admin, round_id)
