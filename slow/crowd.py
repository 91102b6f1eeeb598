#!/usr/bin/env python3
"""Has 200 accounts take a case to 2,500 of the largest moves, and checks that it still works.

It's too slow for the gate. Run it from the project's top, after `stet build`.
"""
import os, sys, tempfile

sys.dont_write_bytecode = True
sys.path.insert(0, "test")
from devices import Case, call, hire, log_in, request, start, timed, upload

case = Case(request("mercy", 0))


def send(author, seen, count=1, **act):
    ids = [case.add(author, seen, n, **act) for n in range(count)]
    upload(case.moves[-count:], 50)
    return ids


def crowd(number, seen, count):
    hire(f"crowd-{number}", "clinic", clinic="golomoti")
    return send(f"crowd-{number}", seen, count, type="cancel", note="n" * 2000)


def check_crowded_case():
    log_in("admin")
    hire("mercy", "clinic", clinic="mua")
    hire("thoko", "technician")
    hire("chifundo", "district_officer")
    upload(case.moves, 1)
    named = [case.id] + [id for n in range(5) for id in crowd(n, [], 99 if n == 0 else 100)]
    for n in range(5, 205):
        crowd(n, named, 10)

    [quote] = timed("one more upload", lambda: send("thoko", [], type="estimate", amount=90, note="A seal"))
    approval = send("chifundo", [quote], type="approve", estimate=quote)
    send("thoko", approval, type="work", estimate=quote, spent=85, is_finished=True, note="Fitted")

    shown = timed("showing it", lambda: call("mercy", case.path))
    assert shown["status"] == "approved" and shown["spending"]["covered"] == 85
    assert len(shown["void"]) == 2499 and len(shown["latest"]) == 2001
    assert timed("listing it", lambda: call("mercy", "/cases"))["cases"][0]["latest"] == shown["latest"]
    assert len(timed("fetching its moves", lambda: call("mercy", case.path + "/moves"))["moves"]) == 2503

    too_many = dict(author="mercy", case=case.id, seen=shown["latest"][:501], signed_at=0)
    call("mercy", "/moves", {"moves": [dict(too_many, act={"type": "cancel", "note": "No"})]}, 400)


with tempfile.TemporaryDirectory() as data:
    os.environ.update(PROGRAM="tmp/main", PORT="8091", URL="http://127.0.0.1:8091", DATA=data)
    server = start(memory="2G")
    try:
        check_crowded_case()
    finally:
        server.kill()
        server.wait()
