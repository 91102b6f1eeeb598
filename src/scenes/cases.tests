// What a case and the list of cases show, as moves arrive.
import json
import server/scenarios { kill, start }
import ../cast { chief, nurse, officer, other_nurse, other_technician, technician }
import ../main { with_server }
import ../moves { MoveId }
import ../story { approve, cancel, correct, estimate, ratify, request_by, resolve, Story, work_on }
import ./helpers { hire, hire_everyone, upload, upload_each }

with scenarios

test "an approval that arrives first is held until the estimate that it saw is in" {
  with_server(() => {
    (mercy, thoko, grace) = (hire(nurse), hire(technician), hire(officer))
    var story = Story()
    quote = story.add(technician, estimate(100), [story.case])
    approval = story.add(officer, approve(quote), [quote])
    path = "/cases/{story.case}"

    expect upload(grace, story.batch([approval])).status() == 200
    expect grace.get(path).text_at("status") == "awaiting_request"

    expect upload(mercy, story.batch([story.case])).status() == 200
    waiting = grace.get(path)
    expect waiting.text_at("status") == "undecided" and waiting.text_at("clinic") == "mua"
    expect waiting.text_at("held.0.id") == approval
    expect waiting.json_at("missing") == json.encode([quote])

    expect upload(thoko, story.batch([quote])).status() == 200
    approved = grace.get(path)
    expect approved.text_at("status") == "approved" and approved.int_at("approved.amount") == 100
    expect approved.int_at("held.size") == 0 and approved.text_at("latest.0") == approval

    cancellation = story.add(nurse, cancel, [quote])
    expect upload(mercy, story.batch([cancellation])).status() == 200
    clash = grace.get(path)
    expect clash.text_at("status") == "clash" and clash.json_at("approved") == "null"
    expect clash.int_at("decisions.size") == 2
  })
}

test "a move that names another case's move is held, and so isn't void either" {
  with_server(() => {
    var story = Story()
    elsewhere = request_by("mercy", note: "Another pump")
    (quote, approval) = story.add_approved_estimate()
    records = [
      story.add(technician, work_on(quote, 40_000, is_finished: false), [approval, elsewhere.id()]),
      story.then(officer, work_on(quote, 5_000, is_finished: false)),
    ]

    clients = hire_everyone()
    expect upload(clients["mercy"], [elsewhere]).status() == 200
    upload_each(clients, story.moves)
    shown = clients["mercy"].get("/cases/{story.case}")
    expect [0, 1].map(i => shown.text_at("held.{i}.id")) == records.sorted()
    expect shown.json_at("void") == "[]"
      and shown.json_at("missing") == json.encode([elsewhere.id()])
    expect shown.int_at("spending.held") == 40_000 and shown.int_at("spending.recorded") == 0
    expect shown.text_at("status") == "approved" and shown.json_at("needs") == `["missing_moves"]`
  })
}

test "a district officer finds a clash, resolves it and ratifies the work" {
  with_server(() => {
    (mercy, thoko) = (hire(nurse), hire(technician))
    (grace, chifundo) = (hire(officer), hire(chief))
    var story = Story()
    quote = story.add(technician, estimate(100), [story.case])
    approval = story.add(officer, approve(quote), [quote])
    work = story.add(technician, work_on(quote, 80), [approval])
    cancellation = story.add(nurse, cancel, [quote])
    path = "/cases/{story.case}"

    expect upload(mercy, story.batch([story.case]) + [request_by("mercy", signed_at: 1)]).status()
      == 200
    expect upload(thoko, story.batch([work, quote])).status() == 200
    expect chifundo.get("/cases?needs=missing_moves").int_at("cases.0.spending.held") == 80
    expect upload(grace, story.batch([approval])).status() == 200
    expect chifundo.get(path).int_at("spending.covered") == 80
    expect chifundo.get(path).json_at("needs") == "[]"

    expect upload(mercy, story.batch([cancellation])).status() == 200
    clashes = chifundo.get("/cases?needs=resolution")
    expect clashes.int_at("cases.size") == 1 and clashes.text_at("cases.0.id") == story.case

    resolution = story.add(chief, resolve(cancellation), [work, cancellation])
    expect upload(chifundo, story.batch([resolution])).status() == 200
    cancelled = chifundo.get(path)
    expect cancelled.text_at("status") == "cancelled"
    expect cancelled.json_at("needs") == `["ratification"]`
    expect cancelled.text_at("work.0.standing") == "needs_ratification"
    expect cancelled.int_at("spending.needs_ratification") == 80

    ratification = story.add(chief, ratify(work), [resolution])
    expect upload(chifundo, story.batch([ratification])).status() == 200
    expect chifundo.get("/cases?needs=ratification").int_at("cases.size") == 0
    expect chifundo.get("/cases?status=cancelled&clinic=mua").int_at("cases.0.spending.ratified")
      == 80
    expect chifundo.get("/cases?clinic=mtakataka").int_at("cases.size") == 0
  })
}

test "a correction that's void is accepted, and changes no record" {
  with_server(() => {
    var story = Story()
    (quote, approval) = story.add_approved_estimate()
    done = story.then(technician, work_on(quote, 85_000, is_finished: false))
    story.then(officer, correct(done, 8_500))
    story.add(chief, correct(done, 8_500), [approval])
    story.then(other_technician, correct(done, 90_000))
    story.then(technician, correct(done, 85_001))

    clients = hire_everyone()
    upload_each(clients, story.moves)
    shown = clients["mercy"].get("/cases/{story.case}")
    expect List.filled_by(4, i => shown.text_at("void.{i}.reason")).sorted()
      == ["above_record", "not_allowed", "not_own_work", "work_not_seen"]
    expect shown.int_at("spending.covered") == 85_000 and shown.json_at("corrections") == "[]"
  })
}

test "a mistyped record is put right, even if the correction arrives first" {
  with_server(() => {
    var story = Story()
    (quote, _) = story.add_approved_estimate()
    mistyped = story.then(technician, work_on(quote, 85_000))
    story.then(other_technician, work_on(quote, 20_000, is_finished: false))
    correction = story.then(technician, correct(mistyped, 8_500))
    (records, corrections) = (story.moves[3..5], story.moves[5..])

    clients = hire_everyone()
    (mercy, path) = (clients["mercy"], "/cases/{story.case}")
    upload_each(clients, story.moves[..3])
    if each(true, false) {
      upload_each(clients, records)
      expect mercy.get(path).text_at("work.1.standing") == "unauthorized"
      expect mercy.get(path).text_at("work.1.reason") == "over_estimate"
      upload_each(clients, corrections)
    } else {
      upload_each(clients, corrections)
      expect mercy.get(path).text_at("held.0.id") == correction
      expect mercy.get(path).int_at("spending.held") == 0
      upload_each(clients, records)
    }

    shown = mercy.get(path)
    expect [0, 1].all(i => shown.text_at("work.{i}.standing") == "covered")
    expect shown.json_at("needs") == "[]" and shown.json_at("is_finished") == "false"
    expect ["recorded", "covered", "corrected"].map(name => shown.int_at("spending.{name}"))
      == [105_000, 28_500, 76_500]
    expect shown.int_at("work.0.spent") == 8_500 and shown.int_at("work.0.move.act.spent") == 85_000
    expect shown.json_at("work.0.is_finished") == "false"
    expect shown.text_at("corrections.0.id") == correction
  })
}

test "a duplicate is withdrawn, in the list of cases too and after a restart" {
  with_server(() => {
    var story = Story()
    (quote, approval) = story.add_approved_estimate()
    twins = List.filled_by(2, _ => story.add(technician, work_on(quote, 85_000), [approval]))
    clients = hire_everyone()
    (mercy, path) = (clients["mercy"], "/cases/{story.case}")
    upload_each(clients, story.moves)
    expect mercy.get(path).int_at("spending.needs_ratification") == 170_000

    story.then(technician, correct(twins[1], 0))
    upload_each(clients, story.moves.last_items(1))
    for is_restarted in [false, true] {
      if is_restarted {
        kill()
        start([])
      }

      shown = mercy.get(path)
      for i in 0..2 {
        is_first = shown.text_at("work.{i}.move.id") == twins[0]
        expect shown.text_at("work.{i}.standing") == if is_first { "covered" } else { "withdrawn" }
      }

      for (reply, at) in [(shown, ""), (mercy.get("/cases"), "cases.0.")] {
        expect reply.json_at("{at}is_finished") == "true" and reply.json_at("{at}needs") == "[]"
        expect ["recorded", "covered", "corrected"].map(name => reply.int_at("{at}spending.{name}"))
          == [170_000, 85_000, 85_000]
      }
    }
  })
}

test "urgent work is covered by an approval that arrives before or after it, and after a restart" {
  with_server(() => {
    var story = Story()
    quote = story.then(technician, estimate(90_000))
    story.then(technician, work_on(quote, 60_000))
    approval = story.then(officer, approve(quote))
    (records, approvals) = (story.moves[2..3], story.moves[3..])

    clients = hire_everyone()
    (mercy, path) = (clients["mercy"], "/cases/{story.case}")
    upload_each(clients, story.moves[..2])
    if each(true, false) {
      upload_each(clients, records)
      expect mercy.get(path).text_at("work.0.standing") == "unauthorized"
      expect mercy.get(path).text_at("work.0.reason") == "no_approval_seen"
      upload_each(clients, approvals)
    } else {
      upload_each(clients, approvals)
      expect mercy.get(path).text_at("held.0.id") == approval
      upload_each(clients, records)
    }

    for is_restarted in [false, true] {
      if is_restarted {
        kill()
        start([])
      }

      shown = mercy.get(path)
      expect shown.text_at("work.0.standing") == "covered" and not shown.contains("reason")
      for (reply, at) in [(shown, ""), (mercy.get("/cases"), "cases.0.")] {
        expect reply.text_at("{at}status") == "approved"
        expect reply.json_at("{at}is_finished") == "true" and reply.json_at("{at}needs") == "[]"
        expect reply.int_at("{at}spending.covered") == 60_000
        expect reply.int_at("{at}spending.unauthorized") == 0
      }
    }
  })
}

test "pages show each case once" {
  with_server(() => {
    (mercy, thoko) = (hire(nurse), hire(technician))
    var ids = List<MoveId>()
    for number in 0..3 {
      var story = Story(note: "Pump {number} is dry")
      quote = story.then(technician, estimate(1))
      expect upload(mercy, story.batch([story.case])).status() == 200
      expect upload(thoko, story.batch([quote])).status() == 200
      ids.push(story.case)
    }

    first = mercy.get("/cases?limit=2")
    second = mercy.get("/cases?limit=2&after={first.text_at("next")}")
    shown = [first.text_at("cases.0.id"), first.text_at("cases.1.id"), second.text_at("cases.0.id")]
    expect shown == ids.sorted()
    expect second.int_at("cases.size") == 1 and second.json_at("next") == "null"
  })
}

test "a page has 50 cases, unless it asks for 1 to 200" {
  with_server(() => {
    tadala = hire(other_nurse)
    requests = List.filled_by(51, signed_at => request_by("tadala", signed_at))
    expect upload(tadala, requests).status() == 200

    path = "/cases?clinic=golomoti"
    first = tadala.get(path)
    expect first.int_at("cases.size") == 50
      and first.text_at("next") == first.text_at("cases.49.id")
    second = tadala.get("{path}&after={first.text_at("next")}")
    expect second.int_at("cases.size") == 1 and second.json_at("next") == "null"
    expect tadala.get("{path}&limit=200").int_at("cases.size") == 51
    for limit in [0, 201] { expect tadala.get("{path}&limit={limit}").status() == 400 }
  })
}
