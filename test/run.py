#!/usr/bin/env python3
"""Drives the built server as devices would, at its largest sizes, and across a kill."""
import sys

sys.dont_write_bytecode = True
from devices import Case, call, canonical, hire, log_in, request, start, timed, upload

note = "n" * 2000


def check_full_case():
    """500 moves with the longest notes, each naming every earlier one that it had seen."""
    case = Case(request("mercy", 0))
    quote = case.add("technician-0", [], type="estimate", amount=10**12, note=note)
    for i in range(148):
        case.add(f"officer-{i % 2}", [quote], type="approve", estimate=quote)
    work = [
        case.add(f"technician-{i % 2}", type="work", estimate=quote, spent=10**12, is_finished=True, note=note)
        for i in range(170)
    ]
    for i in range(180):
        case.add(f"chief-{i % 2}", type="ratify", work=work[1 + i % 169], note=note)

    timed("uploading a full case backward", lambda: upload(case.moves[::-1], 50))
    shown = timed("showing it", lambda: call("mercy", case.path))
    assert shown["status"] == "approved" and shown["needs"] == []
    assert (shown["spending"]["covered"], shown["spending"]["ratified"]) == (10**12, 169 * 10**12)
    assert len(timed("fetching its moves", lambda: call("mercy", case.path + "/moves"))["moves"]) == 500

    one_more = dict(case.moves[-1], signed_at=0)
    assert call(one_more["author"], "/moves", {"moves": [one_more]}, 409)["error"] == "case_full"
    return case.path, shown


def check_corrected_case():
    """500 of the largest moves: records of the largest amount, each corrected twice and ratified."""
    case = Case(request("mercy", 1))
    quote = case.add("technician-0", type="estimate", amount=0, note=note)
    case.add("officer-0", type="approve", estimate=quote)
    for i in range(124):
        technician, chief = f"technician-{2 + i % 3}", f"chief-{2 + i % 3}"
        work = case.add(technician, type="work", estimate=quote, spent=10**12, is_finished=True, note=note)
        case.add(chief, type="correct", work=work, spent=7, is_finished=False, note=note)
        case.add(chief, type="ratify", work=work, note=note)
        case.add(technician, type="correct", work=work, spent=10**12, is_finished=True, note=note)
    case.add("chief-2", type="correct", work=work, spent=8, is_finished=False, note=note)

    timed("uploading a case of corrections backward", lambda: upload(case.moves[::-1], 50))
    shown = timed("showing it", lambda: call("mercy", case.path))
    assert len(shown["corrections"]) == 249 and not shown["is_finished"]
    assert shown["work"][-1]["reason"] == "amount_changed"
    totals = [shown["spending"][name] for name in ["recorded", "ratified", "disputed", "corrected"]]
    assert totals == [124 * 10**12, 123 * 7, 8, 124 * 10**12 - 123 * 7 - 8]
    return case.path, shown


def check_urgent_case():
    """500 of the largest moves: urgent records, one more than fits, and approvals that all cross."""
    case = Case(request("mercy", 2))
    quote = case.add("technician-0", [], type="estimate", amount=10**12, note=note)
    for i in range(251):
        case.add(f"technician-{i % 5}", type="work", estimate=quote, spent=4 * 10**9, is_finished=True, note=note)
    known = case.ids[:]
    for i in range(247):
        case.add(f"officer-{i % 5}", known, type="approve", estimate=quote)

    timed("uploading a case of urgent work backward", lambda: upload(case.moves[::-1], 50))
    shown = timed("showing it", lambda: call("mercy", case.path))
    assert shown["status"] == "approved" and shown["work"][-1]["reason"] == "no_approval_seen"
    assert (shown["spending"]["covered"], shown["spending"]["unauthorized"]) == (10**12, 4 * 10**9)
    return case.path, shown


def check_many_cases():
    requests = [request("tadala", n) for n in range(20_000)]
    timed("uploading 19,800 requests", lambda: upload(requests[:-200], 200))
    timed("the last 200 that fit", lambda: upload(requests[-200:], 200))
    refusal = call("tadala", "/moves", {"moves": [request("tadala", 20_000)]}, 409)
    assert refusal["error"] == "too_many_moves"
    call("mercy", "/moves", {"moves": [request("mercy", n) for n in range(201)]}, 400)

    # Only three cases match, so pages end early, and have to be followed to the end.
    pages = [timed("the first page of a search", lambda: call("chief-0", "/cases?status=approved"))]
    while pages[-1]["next"]:
        pages.append(call("chief-0", "/cases?status=approved&after=" + pages[-1]["next"]))
    assert len(pages) > 1 and sum(len(page["cases"]) for page in pages) == 3


def check_flood():
    """One account sends the largest moves until it's refused. Returns the move that was."""
    hire("flooder", "clinic", "ntcheu", clinic="biriwiri")
    seen = [f"{n:064x}" for n in range(500)]
    act = {"type": "cancel", "note": "ŵ" * 1000}
    moves = [dict(author="flooder", case=case, seen=seen, signed_at=0, act=act) for case in seen]
    room = 10_000_000 // len(canonical(moves[0]))
    timed("uploading 10 MB", lambda: upload(moves[:room], 40))
    assert call("flooder", "/moves", {"moves": [moves[room]]}, 409)["error"] == "too_many_bytes"

    hire("nurse", "clinic", "zomba", clinic="matawale")
    upload([request("nurse", 0)], 1)
    return moves[room]


def hire_everyone():
    log_in("admin")
    hire("mercy", "clinic", clinic="mua")
    hire("tadala", "clinic", clinic="golomoti")
    for i in range(5):
        hire(f"technician-{i}", "technician")
        hire(f"officer-{i}", "officer")
        hire(f"chief-{i}", "district_officer")


def main():
    server = start()
    try:
        hire_everyone()
        shown = [check_full_case(), check_corrected_case(), check_urgent_case()]
        check_many_cases()
        refused = check_flood()

        server.kill()
        server.wait()
        server = timed("restarting", start)
        for path, case in shown:
            assert call("mercy", path) == case, "a case changed across a kill"
        assert call("flooder", "/moves", {"moves": [refused]}, 409)["error"] == "too_many_bytes"

        server.terminate()
        assert server.wait(20) == 0, "the server didn't stop cleanly"
    finally:
        server.kill()


if __name__ == "__main__":
    main()
