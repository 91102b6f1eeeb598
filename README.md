# Approvals That Arrive Late

This HTTP service keeps track of repairs at rural clinics, where officers often decide while they're
out of signal for days. It works out which approvals hold, shows a district officer those that
clash, and sends spending that no approval covers to them for ratification.

Each repair is a *case*, and each thing that someone does in it is a *move*, such as a request, an
estimate, an approval or a record of work. A device uploads its moves when it can, and each names
the earlier moves that its author had seen. A move is *held* until those have arrived, and is *void*
if its author had no right to make it, given what they had seen. Two moves *crossed* if neither
author had seen the other's. The same moves always give the same case, whatever order they arrive
in.

## Run it

    stet build
    ADMIN_NAME=admin ADMIN_PASSWORD='admin password' tmp/main

It listens on `HOST` and `PORT` (127.0.0.1:8080), and keeps its data in `DATA` (data/). In another
shell, with curl and jq, this example makes a cancellation cross an approval, and then settles it:

```sh
api=http://127.0.0.1:8080
token() { curl -s $api/login --json "{\"name\":\"$1\",\"password\":\"$1 password\"}" | jq -r .token; }
as() { who=$1 route=$2; shift 2; curl -s "$api$route" -H "Authorization: Bearer $(token $who)" "$@"; }
hire() { as admin /people --json "{\"password\":\"$1 password\",
  \"person\":{\"name\":\"$1\",\"district\":\"dedza\",$2}}" >/dev/null; }
hire mercy '"role":"clinic","clinic":"mua"'
hire thoko '"role":"technician"'
hire grace '"role":"officer"'
hire chifundo '"role":"district_officer"'

# move AUTHOR SEEN ACT uploads one move, and prints its id.
move() { as $1 /moves --json "{\"moves\":[{\"author\":\"$1\",${repair:+\"case\":$repair,}
  \"seen\":[$2],\"signed_at\":1799400000,\"act\":$3}]}" | jq '.moves[0].id'; }
show() { as chifundo /cases/$(echo $repair | jq -r .) | jq -c '[.status, .needs, .work[0].standing]'; }

repair=
repair=$(move mercy '' '{"type":"request","equipment":"pump","note":"No water"}')
quote=$(move thoko '' '{"type":"estimate","amount":90000,"note":"A new seal"}')
yes=$(move grace $quote '{"type":"approve","estimate":'$quote'}')
work=$(move thoko $yes '{"type":"work","estimate":'$quote',"spent":85000,"is_finished":true,"note":"Fitted"}')
show  # ["approved",[],"covered"]
no=$(move mercy $quote '{"type":"cancel","note":"A donor is sending a pump"}')
show  # ["clash",["resolution","ratification"],"needs_ratification"]
settled=$(move chifundo $work,$no '{"type":"resolve","uphold":'$no',"note":"The clinic is right"}')
paid=$(move chifundo $settled '{"type":"ratify","work":'$work',"note":"Done in good faith"}')
show  # ["cancelled",[],"ratified"]
```

## How a case is judged

These are the main rules, and NOTES.md has the finer ones.

An approval, a rejection or a cancellation is a *decision*, and replaces those that its signer had
seen. Decisions that crossed *clash* if one approves an estimate and the other does anything else. A
district officer ends a clash with a *resolution*, which is a decision that upholds one side. A
case's `status` is `awaiting_request`, `undecided`, `approved`, `rejected`, `cancelled` or `clash`.

Work is in *good faith* if its author could see that its estimate was the approved one, and had room
for it. It's *urgent* if they had seen no decision at all, and then an officer who has seen it can
approve its estimate afterwards. Each record of work has one of these standings:

| `standing` | What it means |
|-|-|
| `covered` | It's in good faith, or is urgent and was approved afterwards, and it fits its estimate. |
| `needs_ratification` | It's in good faith, but a decision went against it or it no longer fits. |
| `unauthorized` | It isn't in good faith, and no approval covers it. It's still kept and counted. |
| `ratified`, `declined` | A district officer has made a *ruling* on it, which accepts or refuses it. |
| `disputed` | Rulings that crossed disagree, or it was corrected past what their signers saw. |
| `withdrawn` | It was corrected to 0 and not finished. |

A record's author or a district officer can correct its figures. Its `move` stays as it was made,
and its `spent` and `is_finished` are the present figures. `spending.recorded` is what records first
said. The totals by standing use present amounts, and with `corrected` they add up to `recorded`.

A case `needs` `resolution` while it's a clash, `missing_moves` while a move is held, and
`ratification` while any work is `needs_ratification`, `unauthorized` or `disputed`.

## Making a move

A move is `{author, case, seen, signed_at, act}`. A request has no `case`, and its id becomes the
case's id. `signed_at` is in Unix seconds, and decides nothing. Amounts are whole kwacha.

| `act.type` | Other fields | Made by |
|-|-|-|
| `request` | `equipment` (`pump`, `refrigerator` or `solar_panel`), `note` | `clinic` |
| `estimate` | `amount`, `note` | `technician` |
| `approve` | `estimate` | `officer` or `district_officer` |
| `reject` | `note` | the same |
| `cancel` | `note` | the same, or the case's own clinic |
| `work` | `estimate` (if there is one), `spent`, `is_finished`, `note` | `technician` |
| `resolve` | `uphold` (one of the clashing decisions), `note` | `district_officer` |
| `ratify`, `decline` | `work`, `note` | `district_officer` |
| `correct` | `work`, that record's true `spent` and `is_finished`, `note` | the record's author, or `district_officer` |

A move's id is the SHA-256 of its canonical JSON (RFC 8785) in lower-case hex, so a device can work
it out offline, as `jq -cjS . | sha256sum` does. Leave out unset fields, since a null is refused. To
send a move again, send exactly the same values.

`seen` lists up to 500 moves of the same case. Naming a move also stands for all that its author had
seen, so a case's `latest` is enough. If that's too long, name the case's `decisions` and whatever
the act is about, then its `work`, `rulings` and `corrections`, and then what fits of `latest`. If
even those don't fit, make a second move that names the first one and the rest.

## Routes

| Route | What it does |
|-|-|
| `POST /moves` | Saves `{moves}`, all or none. Each gets a receipt with `id`, `case`, `is_new` and `is_held` |
| `GET /cases/:id` | Shows the case, with its standing `decisions`, `work`, `rulings`, `corrections`, `spending`, and `void`, `held` and `missing` moves |
| `GET /cases/:id/moves` | Gives a device all of the case's moves |
| `GET /cases` | Lists the district's cases, by `status`, `needs` or `clinic`, up to `limit`. Pass `next` as `after` until it's null, even after an empty page |
| `POST /login`, `POST /logout` | Trades `{name, password}` for a bearer `token`, or ends it |
| `GET /me`, `PUT /me/password` | Shows your post, or takes `{old_password, password}` |
| `POST /people` | Admin: adds `{person: {name, district, role, clinic}, password}` |
| `PUT /people/:name/password`, `PUT /people/:name/access` | Admin, on a person or an earlier admin: takes `{password}`, or `{is_allowed}` |
| `GET /healthz` | Says that the server is up |

## Limits

NOTES.md gives the quotas. These limits are worth knowing before you deploy it:

- **Allow at least 90 MB for each account,** in `STET_MEMORY` or the container's limit. Moves stay
  in memory for ever, a full quota takes up to 45 MB, and the store should stay under half of the
  memory. An account from before the quota needs up to seven times the size of its moves' JSON. When
  memory is full, new moves get 507.
- **That's too little for reading cases that name very many missing moves.** On 450 MB, with two
  such cases, four lists at once all failed. On 900 MB, eight worked.
- **A few very large cases slow their district's whole list.** A case is rebuilt on each read, and
  even a full one takes ten moves from each account. One of 2,500 moves took up to six seconds to
  show, and with four of them the list took 17 seconds. The worst case grows with the cube of the
  number of moves, and a request has 30 seconds.
- **Other people's void moves can fill a case.** A district officer's eleventh ruling on it then
  gets `case_full`, and it takes another district officer's account to finish.
- **Once a correction is saved,** a release from before corrections can't open the data.

## Take back an admin account

Starting with an `ADMIN_NAME` that no account has adds an admin who outranks all the earlier ones.
A name that's taken changes nothing, whatever `ADMIN_PASSWORD` is. So if `admin` is stolen or lost:

1. Restart with a new name and password, such as `ADMIN_NAME=second`, and sign in with them. If you
   can't, the name was taken or the log says why, so try another.
2. Shut the account out, by `PUT /people/admin/access` with `{"is_allowed":false}`. That ends its
   sessions. Do the same for any still earlier admin, whose password the thief could have set.
3. To use the account again, first `PUT /people/admin/password`, and then let it back in.

That undoes nothing that the thief did. Reset any password that they may have set, which ends its
sessions, and check whom they shut out or let back in. Shut out any account that they added. No
route or log names those, so watch the cases for authors whom you don't know. Moves that they
uploaded in other people's names stand, and can only be answered by further moves.

## What's proved, and what's only tested

`stet prove --thorough` checks the proofs, and `stet test --thorough --scripts` runs the tests.
These things are proved, and src/promises.stet has the exact words for what a case shows.

- **Order doesn't matter.** The same moves give the same case, in any order and with any repeats, if
  all are accepted and no two share a SHA-256 id. A move is held just while one that it names is
  missing or held, and it affects no status or standing meanwhile.
- **Saved moves are safe.** An accepted batch is all saved, and a repeat changes nothing. No route
  changes or removes a move or a post, saves a move in another's name, or gives out a post except
  for an admin.
- **Districts are kept apart.** Another district's moves make no difference to a case, a list, a
  download, a receipt or a quota.
- **The status is sound.** An approved estimate is one that an officer approved having seen it. An
  approval and a cancellation that both stand are a clash. A cancellation by someone who may make
  it, if it's neither held nor void, leaves its case cancelled or a clash, unless a district officer
  who had seen it upheld an approval. A case is approved on an estimate that lost a resolution only
  if a district officer who knew of that approved or upheld it.
- **Covered work was approved.** Its author had seen an approval of the estimate that it names. Or
  else it's urgent, and that approval's signer could see it at its present amount or more.
- **No more is covered than was approved.** The covered records that name an estimate total no more
  than it named, and each that costs anything fits it beside the case's other spending, as NOTES.md
  defines that.
- **Work is never erased.** Every technician's record is shown as it was made. Only its author or a
  district officer can correct it, and never above what it first said. The totals by standing and
  `needs` agree with what's shown.
- **Rulings are a district officer's.** Work is never ratified for more than they could see, and no
  approval undoes their ruling on urgent work.
- **Others can't crowd you out.** The step that saves a move refuses it just at the quotas, and only
  your own quotas can refuse your first ten moves on a case. That assumes that the store isn't full
  or failing.

The proofs trust the store, sign-in, and the library's JSON and hashes. They're about calls that
return, and say nothing of time or memory, so one district can still slow another down. The rule
that no route takes an author past their quota of bytes is checked on every write, and isn't proved.

These things are only tested:

- Every field of a case is compared with a plain model, on random cases. That's the check on what
  counts as good faith, that work which should be covered is, which decision replaces or overrules
  which, which ruling holds, which resolutions and rulings are void, and each `reason`. The proofs
  take a clash's sides from that code.
- The real server is run on a simulated network and disk. That's the check that each handler passes
  on the real caller and the right case, and on accounts, lists, receipts, simultaneous uploads,
  crashes and disk faults. It's also the check that no admin can manage a later one, of which only
  the arithmetic of the rank is proved.
- Tests cover a move's id, which uploads and characters are refused and with which code, and that a
  person's moves and bytes are counted correctly.
- Scripts run the built server at its largest sizes, and on an older release's data. slow/crowd.py,
  which you run by hand, takes a case to 2,500 of the largest moves.
