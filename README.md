# Approvals That Arrive Late

An HTTP service for clinic repairs that are decided out of signal. Devices upload *moves*, each of
which names the earlier moves that its author had seen. The service holds a move until those have
arrived, rebuilds the case, shows clashes to a district officer, and sends work that was done in
good faith to ratification. NOTES.md has the finer rules and the open questions.

## Run it

    stet build
    ADMIN_NAME=admin ADMIN_PASSWORD='admin password' tmp/main

It listens on `HOST` and `PORT` (127.0.0.1:8080), and keeps its data in `DATA` (data/). In another
shell, with curl and jq, make a cancellation cross an approval:

```sh
api=http://127.0.0.1:8080
token() { curl -s $api/login --json "{\"name\":\"$1\",\"password\":\"$1 password\"}" | jq -r .token; }
as() { who=$1 route=$2; shift 2; curl -s "$api$route" -H "Authorization: Bearer $(token $who)" "$@"; }
hire() { as admin /people --json "{\"password\":\"$1 password\",
  \"person\":{\"name\":\"$1\",\"district\":\"dedza\",$2}}" >/dev/null; }
hire mercy '"role":"clinic","clinic":"mua"'
hire thoko '"role":"technician"'
hire grace '"role":"officer"'
hire chifundo '"role":"district_officer"'

# move AUTHOR SEEN ACT uploads one move, and prints its id.
move() { as $1 /moves --json "{\"moves\":[{\"author\":\"$1\",${repair:+\"case\":$repair,}
  \"seen\":[$2],\"signed_at\":1799400000,\"act\":$3}]}" | jq '.moves[0].id'; }
show() { as chifundo /cases/$(echo $repair | jq -r .) | jq -c '[.status, .needs, .work[0].standing]'; }

repair=
repair=$(move mercy '' '{"type":"request","equipment":"pump","note":"No water"}')
quote=$(move thoko '' '{"type":"estimate","amount":90000,"note":"A new seal"}')
yes=$(move grace $quote '{"type":"approve","estimate":'$quote'}')
work=$(move thoko $yes '{"type":"work","estimate":'$quote',"spent":85000,"is_finished":true,"note":"Fitted"}')
show  # ["approved",[],"covered"]
no=$(move mercy $quote '{"type":"cancel","note":"A donor is sending a pump"}')
show  # ["clash",["resolution","ratification"],"needs_ratification"]
settled=$(move chifundo $work,$no '{"type":"resolve","uphold":'$no',"note":"The clinic is right"}')
paid=$(move chifundo $settled '{"type":"ratify","work":'$work',"note":"Done in good faith"}')
show  # ["cancelled",[],"ratified"]
```

## Moves

A move is `{author, case, seen, signed_at, act}`. A request has no `case`, and its id becomes the
case's id. `seen` lists moves of the same case. Naming a move also stands for all that its author
had seen, so a case's `latest` is enough. `signed_at` is in Unix seconds, and decides nothing.

A move's id is the SHA-256 of its canonical JSON (RFC 8785) in lower-case hex, with unset fields
left out. So a device can work it out offline, as `jq -cjS . | sha256sum` does. To send a move
again, send exactly the same values. Amounts are whole kwacha.

| `act.type` | Other fields | Made by |
|-|-|-|
| `request` | `equipment` (`pump`, `refrigerator` or `solar_panel`), `note` | `clinic` |
| `estimate` | `amount`, `note` | `technician` |
| `approve` | `estimate` | `officer` or `district_officer` |
| `reject` | `note` | the same |
| `cancel` | `note` | the same, or the case's own clinic |
| `work` | `estimate` (if there is one), `spent`, `is_finished`, `note` | `technician` |
| `resolve` | `uphold` (one of the clashing decisions), `note` | `district_officer` |
| `ratify`, `decline` | `work`, `note` | `district_officer` |

## Routes

| Route | What it does |
|-|-|
| `POST /moves` | Saves `{moves}`, all or none. Each gets a receipt with `id`, `case`, `is_new` and `is_held` |
| `GET /cases/:id` | Shows the case, with its standing `decisions`, `work`, `spending`, and `void`, `held` and `missing` moves |
| `GET /cases/:id/moves` | Gives a device all of the case's moves |
| `GET /cases` | Lists the district's cases, by `status`, `needs` or `clinic`, up to `limit`. Pass `next` as `after` until it's null, even after an empty page |
| `POST /login`, `POST /logout` | Trades `{name, password}` for a bearer `token`, or ends it |
| `GET /me`, `PUT /me/password` | Shows your post, or takes `{old_password, password}` |
| `POST /people` | Admin: adds `{person: {name, district, role, clinic}, password}` |
| `PUT /people/:name/password`, `PUT /people/:name/access` | Admin: takes `{password}`, or `{is_allowed}` |
| `GET /healthz` | Says that the server is up |

- A case's `status` is `awaiting_request`, `undecided`, `approved`, `rejected`, `cancelled` or `clash`.
- It `needs` any of `resolution`, `ratification` and `missing_moves`.
- Work's `standing` is `covered`, `needs_ratification`, `unauthorized`, `ratified`, `declined` or
  `disputed`. The second and third come with a `reason`.

## How it's checked

**Proved**
- No route changes or removes a saved move or a post. Saving a move again changes nothing, and
  saving a new one touches no other.
- A case is approved only for an estimate that an officer approved having seen it, and only if
  every standing decision approves that estimate.
- An approval and a cancellation that both stand are a clash. A cancellation stops standing only if
  a district officer's resolution had seen it.
- Work is covered only if its author had seen an approval of the estimate that it names, and no
  standing decision that crossed the work goes against it. All of a case's covered spending fits
  within one estimate that an officer approved.
- Given a case's moves, its report shows every record of work by a technician, as work or as held.
  Until it's ruled on, work that was judged to be in good faith is covered or needs ratification.
- Moves are read only for someone with a post in their district, or by the store's own rules.

The proofs trust the store and sign-in, and take "had seen" from the case's rebuilt history.

**Checked at run time**
- A move is placed in a history only after every move that it names.
- A move is saved only by its author, under their district and its own id.

**Only tested**
- That the same moves give the same case in any order, with repeats, simultaneous uploads and
  restarts. By design only moves are stored, by their hashes, with nothing about their arrival.
- Exactly what each author had seen, which moves are void, what counts as good faith, what rulings
  do, and that sound work does get covered. Random cases are compared with a plain model.
- That a case's `status`, `needs` and each work's `standing` are written out as they were decided.
- Ids, lists, accounts, crashes and disk faults, and the largest sizes on the built server.
