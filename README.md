# Approvals That Arrive Late

An HTTP service for clinic repairs that are decided out of signal. Devices upload *moves*, each of
which names the earlier moves that its author had seen. The service holds a move until those have
arrived, rebuilds the case, shows clashes to a district officer, and sends work that was done in
good faith to ratification. NOTES.md has the finer rules and the open questions.

## Run it

    stet build
    ADMIN_NAME=admin ADMIN_PASSWORD='admin password' tmp/main

It listens on `HOST` and `PORT` (127.0.0.1:8080), and keeps its data in `DATA` (data/). In another
shell, with curl and jq, make a cancellation cross an approval:

```sh
api=http://127.0.0.1:8080
token() { curl -s $api/login --json "{\"name\":\"$1\",\"password\":\"$1 password\"}" | jq -r .token; }
as() { who=$1 route=$2; shift 2; curl -s "$api$route" -H "Authorization: Bearer $(token $who)" "$@"; }
hire() { as admin /people --json "{\"password\":\"$1 password\",
  \"person\":{\"name\":\"$1\",\"district\":\"dedza\",$2}}" >/dev/null; }
hire mercy '"role":"clinic","clinic":"mua"'
hire thoko '"role":"technician"'
hire grace '"role":"officer"'
hire chifundo '"role":"district_officer"'

# move AUTHOR SEEN ACT uploads one move, and prints its id.
move() { as $1 /moves --json "{\"moves\":[{\"author\":\"$1\",${repair:+\"case\":$repair,}
  \"seen\":[$2],\"signed_at\":1799400000,\"act\":$3}]}" | jq '.moves[0].id'; }
show() { as chifundo /cases/$(echo $repair | jq -r .) | jq -c '[.status, .needs, .work[0].standing]'; }

repair=
repair=$(move mercy '' '{"type":"request","equipment":"pump","note":"No water"}')
quote=$(move thoko '' '{"type":"estimate","amount":90000,"note":"A new seal"}')
yes=$(move grace $quote '{"type":"approve","estimate":'$quote'}')
work=$(move thoko $yes '{"type":"work","estimate":'$quote',"spent":85000,"is_finished":true,"note":"Fitted"}')
show  # ["approved",[],"covered"]
no=$(move mercy $quote '{"type":"cancel","note":"A donor is sending a pump"}')
show  # ["clash",["resolution","ratification"],"needs_ratification"]
settled=$(move chifundo $work,$no '{"type":"resolve","uphold":'$no',"note":"The clinic is right"}')
paid=$(move chifundo $settled '{"type":"ratify","work":'$work',"note":"Done in good faith"}')
show  # ["cancelled",[],"ratified"]
```

Moves are kept in memory, and never removed. An account that fills its quota takes up to about 45
MB, and the store should stay under half of the server's memory. So **allow 90 MB for each
account**, in `STET_MEMORY` or the container's limit. One that passed the quota before there was one
needs up to seven times the size of its moves' JSON. When memory is full, new moves get 507.

A full case still takes ten moves from each account in its district, and is rebuilt on each read.
With 2,500 moves, that took under a second if most were void, and up to five if most were decisions,
work, rulings or corrections. The worst case grows with the cube of their number, and a request has
30 seconds.

Once a correction has been saved, a release from before corrections can't open the data.

## Take back an admin account

Starting with an `ADMIN_NAME` that no account has adds an admin who outranks all the earlier ones.
A name that's taken changes nothing, whatever `ADMIN_PASSWORD` is. So if `admin` is stolen or lost:

1. Restart with a new name and password, such as `ADMIN_NAME=second`, and sign in with them. If you
   can't, the name was taken (a thief can add accounts) or the log says why, so try another.
2. Shut the account out, by `PUT /people/admin/access` with `{"is_allowed":false}`. That ends its
   sessions. Do the same for any still earlier admin, whose password the thief could have set.
3. To use the account again, first `PUT /people/admin/password`, and then let it back in.

That undoes nothing that the thief did:
- People whose passwords they set keep those passwords and their sessions, until you reset them. If
  you can't tell whose, reset everyone's.
- Accounts that they added still work until you shut them out, and their names stay taken. No route
  lists accounts, and the log has each `POST /people` but not the name, so watch the cases for
  authors whom you don't know.
- People whom they shut out or let back in stay that way.
- Moves that they uploaded in other people's names stand, and can only be answered by further moves.

## Moves

A move is `{author, case, seen, signed_at, act}`. A request has no `case`, and its id becomes the
case's id. `seen` lists moves of the same case. Naming a move also stands for all that its author
had seen, so a case's `latest` is enough. `signed_at` is in Unix seconds, and decides nothing.

`seen` takes at most 500 ids, and a crowded case's `latest` can have more. A device then names the
case's `decisions` and the estimate or work that its act is about, then its `work`, `rulings` and
`corrections`, and as much of `latest` as still fits. After those, it loses nothing by leaving out
void moves. A move that `seen` doesn't lead to counts as unseen. So if those that matter don't fit
either, the next move names this one and the rest, as when a very large clash is resolved in two
steps.

A move's id is the SHA-256 of its canonical JSON (RFC 8785) in lower-case hex, with unset fields
left out. A null is refused. So a device can work it out offline, as `jq -cjS . | sha256sum` does.
To send a move again, send exactly the same values. Amounts are whole kwacha.

| `act.type` | Other fields | Made by |
|-|-|-|
| `request` | `equipment` (`pump`, `refrigerator` or `solar_panel`), `note` | `clinic` |
| `estimate` | `amount`, `note` | `technician` |
| `approve` | `estimate` | `officer` or `district_officer` |
| `reject` | `note` | the same |
| `cancel` | `note` | the same, or the case's own clinic |
| `work` | `estimate` (if there is one), `spent`, `is_finished`, `note` | `technician` |
| `resolve` | `uphold` (one of the clashing decisions), `note` | `district_officer` |
| `ratify`, `decline` | `work`, `note` | `district_officer` |
| `correct` | `work`, that record's true `spent` and `is_finished`, `note` | the record's author, or `district_officer` |

## Routes

| Route | What it does |
|-|-|
| `POST /moves` | Saves `{moves}`, all or none. Each gets a receipt with `id`, `case`, `is_new` and `is_held` |
| `GET /cases/:id` | Shows the case, with its standing `decisions`, `work`, `rulings`, `corrections`, `spending`, and `void`, `held` and `missing` moves |
| `GET /cases/:id/moves` | Gives a device all of the case's moves |
| `GET /cases` | Lists the district's cases, by `status`, `needs` or `clinic`, up to `limit`. Pass `next` as `after` until it's null, even after an empty page |
| `POST /login`, `POST /logout` | Trades `{name, password}` for a bearer `token`, or ends it |
| `GET /me`, `PUT /me/password` | Shows your post, or takes `{old_password, password}` |
| `POST /people` | Admin: adds `{person: {name, district, role, clinic}, password}` |
| `PUT /people/:name/password`, `PUT /people/:name/access` | Admin, on a person or an earlier admin: takes `{password}`, or `{is_allowed}` |
| `GET /healthz` | Says that the server is up |

- A case's `status` is `awaiting_request`, `undecided`, `approved`, `rejected`, `cancelled` or `clash`.
- It `needs` any of `resolution`, `ratification` and `missing_moves`.
- A resolution binds the officers. Their approval of an estimate that lost is void, as
  `estimate_overruled`, if they had seen it lose, and no district officer approve or uphold it
  since.
- Work's `standing` is `covered`, `needs_ratification`, `unauthorized`, `ratified`, `declined`,
  `disputed` or `withdrawn`. The second and third come with a `reason`. So does work that's disputed
  because it was corrected past what a ruling's signer saw (`amount_changed`).
- Work is *urgent* if its author had seen no decision. It's `unauthorized` as `no_approval_seen`
  until an officer who has seen it approves the estimate that it names, and is then `covered`. An
  approval doesn't do that if it's void or overruled, was made in sight of a clash, or crossed a
  decision against it that wasn't overruled. Nor does it while the record is above the amount that
  its signer could see. A district officer can ratify or decline urgent work even when it's covered.
- Urgent or not, a record that costs anything is `covered` only while it fits its estimate together
  with all the other records, but for those that are `declined` or whose authors had seen it.
- A record's `move` stays as it was made, and its `spent` and `is_finished` are its present figures.
  A correction can't go above what the record first said. To withdraw a record, correct it to 0 and
  not finished.
- `spending.recorded` is what records first said. The totals by standing use present amounts, and
  add up to `recorded` along with `corrected`.

## How it's checked

**Proved**

Two moves *crossed* if neither author had seen the other's. A decision *counts* if it's neither held
nor void. It has *lost* if a district officer who had seen it upheld a side that disagrees with it,
even if that resolution was later overruled.

Arrival (src/arrival_order.stet, src/uploads.stet and src/state.stet)
- The same moves give the same case, in any order and with any repeats. That's so if every one is
  accepted, and no two share a SHA-256 id.
- An accepted batch is all saved, and saving a move again changes nothing.
- A new move is refused for lack of room just when it would pass a quota in NOTES.md, on a case's
  moves or on a person's moves or bytes. Whatever others have uploaded, only a person's own quotas
  can deny room to their first ten moves on a case. Both rules assume that the store isn't full or
  failing, and are about the step that saves one move. That a good upload gets as far as that step,
  and that its author's moves and bytes are counted correctly, is only tested.
- No route changes or removes a saved move or a post. None saves a move except for its author, under
  their district and its own id, or gives out a post except for an admin.
- No route saves a new move whose note fails the test for control characters. That this test catches
  just the right characters, in every kind of move, is only tested.

Admins (src/accounts.stet and src/main.stet)
- The rank that's worked out for a new admin is above that of every account it's given. No code
  changes a rank, or opts out of the library's rule that staff manage only lower ranks. That it's
  given every account, and so that no admin can manage a later one, is only tested.

What was seen (src/history.stet)
- An author had seen the moves that they name, the request, what those moves' authors had seen, and
  nothing else.
- A move is held just while a move that it names is missing or held. A held move is shown as held,
  and is behind no status, approval or standing.

What a case shows (the claims on `Report.new`, worded in src/promises.stet)
- `approved` is an estimate that an officer approved having seen it, at the amount that it named.
- `status` follows from the standing `decisions`, so an approval and a cancellation that both stand
  are a `clash`. A resolution is read as the side that it upholds. If that's a rejection, it may be
  read as a cancellation, but only if its signer had seen one.
- A decision counts only if its signer may make it.
- A cancellation, a rejection or an approval of a seen estimate, by someone who may make it, is void
  in only two situations. Either its signer had seen a cancellation, or it's an `officer`'s approval
  of an estimate that they had seen lose, and hadn't seen a district officer bring back.
- A decision that counts stops standing only if the signer of another had seen it. For a
  cancellation, that other has to be a district officer's resolution.
- A case with a cancellation that counts is `cancelled` or a `clash`, unless a district officer who
  had seen that cancellation upheld an approval.
- Once a resolution has gone against an estimate, the case is approved on it only if a district
  officer who had seen that resolution approved or upheld it.
- Unless it's urgent, work is `covered` only if its author had seen an approval of the estimate that
  it names. Any decision that crossed the work and goes against it no longer stands, and has lost.
- Urgent work is `covered` only if someone who could see it at its present amount or more approved
  the estimate that it names, by an `approve` move that counts. Any decision that crossed that
  approval and goes against it no longer stands, and has lost.
- A record that costs anything is `covered` only if it fits its estimate together with every other
  record under `work`, at present amounts, but for those that are `declined` or whose authors had
  seen it.
- At their present amounts, the covered records that name an estimate total no more than it named.
  All of a case's covered spending also fits within the estimate of one covered record. Both include
  urgent work.
- Once a district officer who had seen urgent work has ruled on it, it's `ratified`, `declined`,
  `disputed` or `withdrawn`, whatever is approved before or after.
- Work is `ratified`, `declined` or `disputed` only by rulings of district officers who had seen it.
  Until it's ruled on or withdrawn, work that's judged to be in good faith is covered or needs
  ratification.
- Every record of work by a technician is shown as it was made, as work or as held. `recorded` is
  what those under `work` first said. `needs`, `is_finished`, `corrected` and the total for each
  standing agree with what's shown.
- A record's present figures are just what its standing corrections give it, or its own if there are
  none. NOTES.md says which corrections stand.
- A correction applies just if it's by the record's author or a district officer, who had seen the
  record, and gives no more than it first said. So a record's amount is never above its first one.
- A record is `withdrawn` just when its corrections leave it at 0 and not finished.
- A record is never `ratified` at more than a district officer could see when ratifying it.

What a resolution does (src/ledger.stet, src/decisions.stet and src/spending.stet)
- One that upholds a rejection counts as a cancellation just when a side of its clash does.
- Once an `officer` has seen a resolution go against an estimate, their approval of it doesn't
  count, unless they had also seen a district officer who knew of that approve or uphold it.
- A decision is overruled only if it has lost.
- Work is marked `crossed_a_decision` or `approval_overruled` only if a decision against it crossed
  it, or every approval of its estimate that its author had seen has lost.

Districts (src/privacy.stet)
- Another district's moves make no difference to a case, a list, a download, a receipt or a refusal
  of any of those, and an upload changes nothing for another district. That includes the quotas.
- Moves are read only for someone with a post in their district, or by the store's own rules.

**Where the proofs stop**
- They trust the store, sign-in, and the library's JSON and hashes.
- Those on order, cases and districts are about the functions that the handlers call. That a handler
  passes them the real caller and the right case, and sends back their answer, is only tested.
- They're about calls that return, and say nothing of time or memory. Districts share a server, so
  one can slow another down, and enough accounts together can fill one with too little memory.

**Checked at run time**
- The store's rules are also checked on every write. One more, that no route saves a move past its
  author's quota of bytes, is only checked.

**Only tested**
- What counts as good faith, when `over_estimate` is lifted, that work which fits its estimate does
  get covered, which resolutions and rulings are void, which ruling holds, and the rest of when work
  is disputed as `amount_changed`.
- That an approval afterwards does cover urgent work that fits, and that one which is overruled or
  was made in sight of a clash doesn't.
- That a decision replaces those that its signer had seen, but replaces none if it's made in sight
  of a clash and isn't a resolution. The proofs about a clash's sides take that from the code.
- That a resolution spares decisions from before its clash, and that only a resolution changes
  what's overruled.
- Which `reason` work or a void move gets, `corrections`, `missing`, `latest`, `spending.held` and
  the rest of a report. Every field of it is compared with a plain model on random cases, as are the
  rules in the lines above.
- Simultaneous uploads, restarts, crashes and disk faults, and data that the release before admins
  had ranks wrote (test/upgrade.py).
- That an outsider is sent the same bytes whether or not another district has uploaded a case.
- A move's id, which malformed or oversized uploads are refused, which 409 a move gets, a receipt's
  `is_held`, which cases a list shows, and accounts.
- The largest sizes, on the built server. slow/crowd.py, which the gate doesn't run, takes a case to
  2,500 of the largest moves.
