const request_id = "ab915b0357ae89a46562d52f001a56cf709a4cb3d85773f27a5bdeffb1be2a0f"

const request_json = `
  {"author":"mercy","seen":[],"signed_at":1799400000,
   "act":{"type":"request","equipment":"pump","note":"No water"}}
  `

// The ids and sizes in these tests were worked out by Python's json and hashlib.
test "an id is the hash of the move's canonical JSON" {
  expect json.decode<Move>(request_json).id() == request_id
}

test "neither an id nor a size depends on how text was escaped" {
  note = json.decode<Text>(`"2\" pipe\\valve\n<\u0174> a/b \u2028 \u0085 \ud83d\udd27"`)
  act: Act = :estimate(Estimate { amount: 1_000_000_000_000, note })
  move = Move { author: "thoko", case: request_id, seen: [request_id], signed_at: 0, act }
  expect move.id() == "01db0a166f9772982cb4a7866e3374a887d2db6ef1ac9cb9ecbbd2cc1b13214b"
  expect move.byte_count() == 278
}

test "different moves have different ids" (a: Act, b: Act, signed_at: UnixSeconds) {
  first = Move { author: "ann", case: case_for(a), seen: [], signed_at, act: a }
  second = Move { ..first, case: case_for(b), act: b }
  expect (first.id() == second.id()) == (a == b)
  expect first.id() != Move { ..first, author: "bo" }.id()
  if a is not :request(_) {
    expect first.id() != Move { ..first, seen: [request_id] }.id()
  }
}

fn case_for(act: Act) -> MoveId? {
  if act is :request(_) { none } else { request_id }
}

test "a malformed move is refused" {
  (good, bad) = each(
    (`"seen":[]`, `"seen":["abc"]`),
    (`"seen":[]`, "\"seen\":[],\"case\":\"{request_id}\""),
    (`"seen":[]`, "\"seen\":[\"{request_id}\"]"),
    (`"seen":[]`, `"seen":[],"case":null`),
    (`"request","equipment":"pump"`, `"estimate","amount":5`),
    ("pump", "lorry"),
    ("No water", ""),
    ("No water", `No\u0007water`),
    ("1799400000", "-1"),
  )
  expect json.try_decode<Move>(request_json.replace(good, bad)) is none
}

test "work with no estimate leaves that field out, since a null would change its id" {
  act = `{"type":"work","spent":5,"is_finished":false,"note":"Urgent"}`
  sent =
    "\{\"author\":\"thoko\",\"case\":\"{request_id}\",\"seen\":[],\"signed_at\":0,\"act\":{act}}"
  expect json.try_decode<Move>(sent) is not none
  expect json.try_decode<Move>(sent.replace(`"spent"`, `"estimate":null,"spent"`)) is none
}

// A default or a null that's read in any field would be hashed as something that wasn't sent.
test "with any field null or left out, a move is refused or has the id of what was sent" (
  act: Act,
) {
  move = Move { author: "ann", case: case_for(act), seen: [], signed_at: 0, act }
  whole = json.decode<json.Tree>(json.encode(move))
  for path in member_paths(whole) {
    var with_null = copy whole, without = copy whole
    names: List<Str> = path.map(name => name[..])
    expect with_null.put_at(names, :null) and without.remove_at(names) is not none
    for sent in [with_null.json(), without.json()] {
      if json.try_decode<Move>(sent) is some(accepted) {
        canonical = json.sort_keys(sent) else panic("it was just read")
        expect accepted.id() == codec.hex(sha256.sha256(canonical))
      }
    }
  }
}

fn member_paths(tree: json.Tree) -> List<List<Text>> {
  :object(fields) = tree else return []
  var paths = List<List<Text>>()
  for at, name in fields.names {
    paths.push([name])
    for inner in member_paths(fields.values[at]) { paths.push([name] + inner) }
  }

  paths
}
