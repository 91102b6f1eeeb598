"""What the scripts share: starting the built server, and calling it as devices would.

This has no #! line, so it isn't run as a test.
"""
import hashlib, json, os, subprocess, time, urllib.error, urllib.request

tokens = {}


def start(memory="512M", admin="admin"):
    settings = dict(os.environ, ADMIN_NAME=admin, ADMIN_PASSWORD=admin + " password", STET_MEMORY=memory)
    server = subprocess.Popen([os.environ["PROGRAM"]], env=settings, stdout=subprocess.PIPE)
    assert server.stdout.readline(), "the server didn't start"
    return server


def call(name, path, body=None, status=200, method=None):
    headers = {"content-type": "application/json"}
    if name:
        headers["authorization"] = "Bearer " + tokens[name]
    sent = None if body is None else json.dumps(body).encode()
    try:
        reply = urllib.request.urlopen(urllib.request.Request(os.environ["URL"] + path, sent, headers, method=method))
    except urllib.error.HTTPError as refusal:
        reply = refusal
    answer = None if reply.status == 204 else json.load(reply)
    assert reply.status == status, (path, reply.status, answer)
    return answer


def log_in(name):
    tokens[name] = call(None, "/login", {"name": name, "password": name + " password"})["token"]


def hire(name, role, district="dedza", **rest):
    person = dict(name=name, district=district, role=role, **rest)
    call("admin", "/people", {"person": person, "password": name + " password"}, 201)
    log_in(name)


def canonical(move):
    return json.dumps(move, sort_keys=True, separators=(",", ":"), ensure_ascii=False).encode()


def id_of(move):
    return hashlib.sha256(canonical(move)).hexdigest()


def upload(moves, batch_size):
    for author in {move["author"] for move in moves}:
        own = [move for move in moves if move["author"] == author]
        for at in range(0, len(own), batch_size):
            batch = own[at:at + batch_size]
            receipts = call(author, "/moves", {"moves": batch})["moves"]
            assert [receipt["id"] for receipt in receipts] == [id_of(move) for move in batch]


def request(author, number):
    act = {"type": "request", "equipment": "refrigerator", "note": 'Ŵarm: 12°C\n"urgent" \\ 🔧'}
    return {"author": author, "seen": [], "signed_at": number, "act": act}


class Case:
    """A request and the moves that follow it, in the order that they were made."""

    def __init__(self, first):
        self.id = id_of(first)
        self.path = "/cases/" + self.id
        self.moves = [first]
        self.ids = [self.id]

    def add(self, author, seen=None, signed_at=None, **act):
        """Returns the new move's id. Unless `seen` is given, it names every earlier move."""
        seen = list(self.ids if seen is None else seen)
        signed_at = len(self.ids) if signed_at is None else signed_at
        self.moves.append(dict(author=author, case=self.id, seen=seen, signed_at=signed_at, act=act))
        self.ids.append(id_of(self.moves[-1]))
        return self.ids[-1]


def timed(what, action):
    began = time.monotonic()
    result = action()
    print(f"{what}: {time.monotonic() - began:.2f} s")
    return result
