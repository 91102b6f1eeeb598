#!/usr/bin/env python3
"""Starts the built server on data that the release at commit cd73b40 wrote.

old_data.tar.gz has the admins `admin` and `second`, Mercy, Thoko and Grace, and the moves below.
"""
import os, sys, tarfile

sys.dont_write_bytecode = True
from devices import Case, call, log_in, start

act = {"type": "request", "equipment": "pump", "note": "a\u0085\u009b"}
first = {"author": "mercy", "seen": [], "signed_at": 0, "act": act}
old = Case(first)
quote = old.add("thoko", [old.id], 0, type="estimate", amount=90_000, note="A seal")
work = old.add("thoko", [quote], 0, type="work", estimate=quote, spent=90_000, is_finished=True, note="Fitted")
withdrawal = old.add("thoko", [work], 0, type="correct", work=work, spent=0, is_finished=False, note="Withdrawn")
approval = old.add("grace", [withdrawal], 0, type="approve", estimate=quote)
old.add("thoko", [approval], 0, type="correct", work=work, spent=90_000, is_finished=True, note="Brought back")


def shut_out(caller, name, status):
    return call(caller, f"/people/{name}/access", {"is_allowed": False}, status, method="PUT")


def check_taken_name():
    for name in ["admin", "second", "mercy", "grace"]:
        log_in(name)
    for name in ["admin", "second", "mercy"]:
        shut_out("grace", name, 403)
    assert shut_out("admin", "second", 403)["error"] == "outranked"


def check_old_moves():
    assert [move["id"] for move in call("grace", old.path + "/moves")["moves"]] == sorted(old.ids)
    case = call("grace", old.path)
    assert case["request"]["act"] == act and case["status"] == "approved"
    assert case["work"][0]["reason"] == "no_approval_seen", "that release showed it as covered"
    assert not call("mercy", "/moves", {"moves": [first]})["moves"][0]["is_new"]

    # The largest batch, whose very last character is a control.
    batch = [dict(first, signed_at=n, act=dict(act, note="ŵ" * 1000)) for n in range(200)]
    batch[-1]["act"]["note"] = "ŵ" * 999 + "\u009f"
    assert call("mercy", "/moves", {"moves": batch}, 400)["field"] == "moves[199].act.note"
    assert len(call("mercy", "/cases")["cases"]) == 1


def check_new_admin():
    log_in("third")
    for name in ["admin", "second"]:
        assert shut_out(name, "third", 403)["error"] == "outranked"
        shut_out("third", name, 204)
        call(name, "/me", status=401)


def with_server(admin, *checks):
    server = start(admin=admin)
    try:
        for check in checks:
            check()
    finally:
        server.kill()
        server.wait()


if __name__ == "__main__":
    with tarfile.open(os.path.join(os.path.dirname(__file__), "old_data.tar.gz")) as archive:
        archive.extractall(filter="data")
    with_server("grace", check_taken_name, check_old_moves)
    with_server("third", check_new_admin)
