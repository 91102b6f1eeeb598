#!/usr/bin/env python3
"""Drives the built server as devices would, at its largest sizes, and across a kill."""
import hashlib, json, os, subprocess, time, urllib.error, urllib.request

tokens = {}


def start(memory="512M", admin="admin"):
    settings = dict(os.environ, ADMIN_NAME=admin, ADMIN_PASSWORD=admin + " password", STET_MEMORY=memory)
    server = subprocess.Popen([os.environ["PROGRAM"]], env=settings, stdout=subprocess.PIPE)
    assert server.stdout.readline(), "the server didn't start"
    return server


def call(name, path, body=None, status=200, method=None):
    headers = {"content-type": "application/json"}
    if name:
        headers["authorization"] = "Bearer " + tokens[name]
    sent = None if body is None else json.dumps(body).encode()
    try:
        reply = urllib.request.urlopen(urllib.request.Request(os.environ["URL"] + path, sent, headers, method=method))
    except urllib.error.HTTPError as refusal:
        reply = refusal
    answer = None if reply.status == 204 else json.load(reply)
    assert reply.status == status, (path, reply.status, answer)
    return answer


def log_in(name):
    tokens[name] = call(None, "/login", {"name": name, "password": name + " password"})["token"]


def hire(name, role, district="dedza", **rest):
    person = dict(name=name, district=district, role=role, **rest)
    call("admin", "/people", {"person": person, "password": name + " password"}, 201)
    log_in(name)


def canonical(move):
    return json.dumps(move, sort_keys=True, separators=(",", ":"), ensure_ascii=False).encode()


def id_of(move):
    return hashlib.sha256(canonical(move)).hexdigest()


def upload(moves, batch_size):
    for author in {move["author"] for move in moves}:
        own = [move for move in moves if move["author"] == author]
        for at in range(0, len(own), batch_size):
            batch = own[at:at + batch_size]
            receipts = call(author, "/moves", {"moves": batch})["moves"]
            assert [receipt["id"] for receipt in receipts] == [id_of(move) for move in batch]


def request(author, number):
    act = {"type": "request", "equipment": "refrigerator", "note": 'Ŵarm: 12°C\n"urgent" \\ 🔧'}
    return {"author": author, "seen": [], "signed_at": number, "act": act}


def full_case(number):
    """500 moves with the longest notes, each naming every earlier one that it had seen."""
    moves = [request("mercy", number)]
    ids = [id_of(moves[0])]

    def add(author, seen, **act):
        moves.append(dict(author=author, case=ids[0], seen=seen, signed_at=len(ids), act=act))
        ids.append(id_of(moves[-1]))
        return ids[-1]

    note = "n" * 2000
    quote = add("technician-0", [], type="estimate", amount=10**12, note=note)
    for i in range(148):
        add(f"officer-{i % 2}", [quote], type="approve", estimate=quote)
    work = [
        add(f"technician-{i % 2}", ids[:], type="work", estimate=quote, spent=10**12, is_finished=True, note=note)
        for i in range(170)
    ]
    for i in range(180):
        add(f"chief-{i % 2}", ids[:], type="ratify", work=work[1 + i % 169], note=note)
    return moves


def timed(what, action):
    began = time.monotonic()
    result = action()
    print(f"{what}: {time.monotonic() - began:.2f} s")
    return result


def check_full_case():
    moves = full_case(0)
    timed("uploading a full case backward", lambda: upload(moves[::-1], 50))
    path = "/cases/" + id_of(moves[0])
    case = timed("showing it", lambda: call("mercy", path))
    assert case["status"] == "approved" and case["needs"] == []
    assert (case["spending"]["covered"], case["spending"]["ratified"]) == (10**12, 169 * 10**12)
    assert len(timed("fetching its moves", lambda: call("mercy", path + "/moves"))["moves"]) == 500

    one_more = dict(moves[-1], signed_at=0)
    assert call(one_more["author"], "/moves", {"moves": [one_more]}, 409)["error"] == "case_full"
    return path, case


def check_corrected_case():
    """500 of the largest moves: records of the largest amount, each corrected twice and ratified."""
    moves = [request("mercy", 1)]
    ids = [id_of(moves[0])]

    def add(author, **act):
        moves.append(dict(author=author, case=ids[0], seen=ids[:], signed_at=len(ids), act=act))
        ids.append(id_of(moves[-1]))
        return ids[-1]

    note = "n" * 2000
    quote = add("technician-0", type="estimate", amount=0, note=note)
    add("officer-0", type="approve", estimate=quote)
    for i in range(124):
        technician, chief = f"technician-{2 + i % 3}", f"chief-{2 + i % 3}"
        work = add(technician, type="work", estimate=quote, spent=10**12, is_finished=True, note=note)
        add(chief, type="correct", work=work, spent=7, is_finished=False, note=note)
        add(chief, type="ratify", work=work, note=note)
        add(technician, type="correct", work=work, spent=10**12, is_finished=True, note=note)
    add("chief-2", type="correct", work=work, spent=8, is_finished=False, note=note)

    timed("uploading a case of corrections backward", lambda: upload(moves[::-1], 50))
    path = "/cases/" + ids[0]
    case = timed("showing it", lambda: call("mercy", path))
    assert len(case["corrections"]) == 249 and not case["is_finished"]
    assert case["work"][-1]["reason"] == "amount_changed"
    totals = [case["spending"][name] for name in ["recorded", "ratified", "disputed", "corrected"]]
    assert totals == [124 * 10**12, 123 * 7, 8, 124 * 10**12 - 123 * 7 - 8]
    return path, case


def check_urgent_case():
    """500 of the largest moves: urgent records, one more than fits, and approvals that all cross."""
    moves = [request("mercy", 2)]
    ids = [id_of(moves[0])]

    def add(author, seen, **act):
        moves.append(dict(author=author, case=ids[0], seen=seen, signed_at=len(ids), act=act))
        ids.append(id_of(moves[-1]))
        return ids[-1]

    note = "n" * 2000
    quote = add("technician-0", [], type="estimate", amount=10**12, note=note)
    for i in range(251):
        add(f"technician-{i % 5}", ids[:], type="work", estimate=quote, spent=4 * 10**9, is_finished=True, note=note)
    known = ids[:]
    for i in range(247):
        add(f"officer-{i % 5}", known, type="approve", estimate=quote)

    timed("uploading a case of urgent work backward", lambda: upload(moves[::-1], 50))
    path = "/cases/" + ids[0]
    case = timed("showing it", lambda: call("mercy", path))
    assert case["status"] == "approved" and case["work"][-1]["reason"] == "no_approval_seen"
    assert (case["spending"]["covered"], case["spending"]["unauthorized"]) == (10**12, 4 * 10**9)
    return path, case


def check_many_cases():
    requests = [request("tadala", n) for n in range(20_000)]
    timed("uploading 19,800 requests", lambda: upload(requests[:-200], 200))
    timed("the last 200 that fit", lambda: upload(requests[-200:], 200))
    refusal = call("tadala", "/moves", {"moves": [request("tadala", 20_000)]}, 409)
    assert refusal["error"] == "too_many_moves"
    call("mercy", "/moves", {"moves": [request("mercy", n) for n in range(201)]}, 400)

    # Only three cases match, so pages end early, and have to be followed to the end.
    pages = [timed("the first page of a search", lambda: call("chief-0", "/cases?status=approved"))]
    while pages[-1]["next"]:
        pages.append(call("chief-0", "/cases?status=approved&after=" + pages[-1]["next"]))
    assert len(pages) > 1 and sum(len(page["cases"]) for page in pages) == 3


def check_flood():
    """One account sends the largest moves until it's refused. Returns the move that was."""
    hire("flooder", "clinic", "ntcheu", clinic="biriwiri")
    seen = [f"{n:064x}" for n in range(500)]
    act = {"type": "cancel", "note": "ŵ" * 1000}
    moves = [dict(author="flooder", case=case, seen=seen, signed_at=0, act=act) for case in seen]
    room = 10_000_000 // len(canonical(moves[0]))
    timed("uploading 10 MB", lambda: upload(moves[:room], 40))
    assert call("flooder", "/moves", {"moves": [moves[room]]}, 409)["error"] == "too_many_bytes"

    hire("nurse", "clinic", "zomba", clinic="matawale")
    upload([request("nurse", 0)], 1)
    return moves[room]


def hire_everyone():
    log_in("admin")
    hire("mercy", "clinic", clinic="mua")
    hire("tadala", "clinic", clinic="golomoti")
    for i in range(5):
        hire(f"technician-{i}", "technician")
        hire(f"officer-{i}", "officer")
        hire(f"chief-{i}", "district_officer")


def main():
    server = start()
    try:
        hire_everyone()
        shown = [check_full_case(), check_corrected_case(), check_urgent_case()]
        check_many_cases()
        refused = check_flood()

        server.kill()
        server.wait()
        server = timed("restarting", start)
        for path, case in shown:
            assert call("mercy", path) == case, "a case changed across a kill"
        assert call("flooder", "/moves", {"moves": [refused]}, 409)["error"] == "too_many_bytes"

        server.terminate()
        assert server.wait(20) == 0, "the server didn't stop cleanly"
    finally:
        server.kill()


if __name__ == "__main__":
    main()
