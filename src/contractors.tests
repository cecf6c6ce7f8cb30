import json
import tasks
import server/scenarios { kill, move_clock, start }
import ./scene {
  add_contractor, add_to_control, agree, assign, expect_refusal, in_town, lines, path_of, pays,
  says, totals, Town, with_contractor,
}

test "a contractor has a name of its own, and a rate within the limits" with scenarios {
  in_town(town => {
    control = town.control
    (amanzi, bulk) = (add_contractor(control, "Amanzi", 1), add_contractor(control, "Bulk", 7000))
    expect_refusal(control.post("/contractors", `{"name":"AMANZI","rate":5}`), 409, "taken")
    expect_refusal(control.patch("/contractors/{bulk}", `{"name":"amanzi"}`), 409, "taken")
    for rate in ["0", "1000001", "85.5", "null"] {
      expect control.post("/contractors", `{"name":"New","rate":` + "{rate}}").status() == 400
      expect control.patch("/contractors/{bulk}", `{"rate":` + "{rate}}").status() == 400
    }

    expect control.patch("/contractors/nobody", `{"rate":5}`).status() == 404
    expect control.patch("/contractors/{amanzi}", `{"rate":1000000}`).text_at("name") == "Amanzi"
    first = control.get("/contractors?limit=1")
    expect first.int_at("items.size") == 1 and first.int_at("items.0.rate") == 1_000_000
    expect control.get("/contractors?from={first.text_at("next")}").text_at("items.0.id") == bulk
  })
}

// ## Backdating a rate

const first_day = "2027-03-01"

fn backdate_body(rate: Int, since: Str) -> Text {
  json.object().put("rate", rate).put("since", since).finish()
}

// The reply has to be the contractor at that rate, with nothing more.
fn Town.backdate(self, contractor: Str, rate: Int, since: Str = first_day) {
  reply = @control.patch("/contractors/{contractor}", backdate_body(rate, since))
  shown = json.object().put("id", contractor).put("name", reply.text_at("name")).put("rate", rate)
  expect reply.status() == 200 and reply.body == shown.finish()
}

test "a mistyped rate is put right for the stops that were planned with it" with scenarios {
  with_contractor((town, a) => {
    expect town.control.patch("/contractors/{a}", `{"rate":855}`).status() == 200
    (first, second) = (town.agreed_stop(5000), town.agreed_stop(3333))
    expect town.unbilled(a).int_at("cents") == 7125 and town.credit() == 8333

    town.backdate(a, 8550)
    expect totals(town.unbilled(a)) == (8333, 71_247, 2) and town.credit() == 8333
    statement = town.issue(a)
    expect statement.int_at("number") == 1
    expect lines(town.control, statement)
      == [(first, 5000, 8550, 42_750), (second, 3333, 8550, 28_497)]
    expect town.credit() == 8333
  })
}

test "a rate is backdated by the South African day that a stop was planned on" with scenarios {
  with_contractor((town, a) => {
    move_clock(9 * 24h + 12h + 30m)  // from 11:00 on 1 March to 23:30 on the 10th
    late = town.plan_stop(5000)
    move_clock(1h)
    agree(town.sipho, town.thandi, late, 5000)
    move_clock(10m)
    early = town.plan_stop(5000)
    move_clock(20m)
    agree(town.sipho, town.thandi, early, 2000)
    move_clock(10m)

    town.backdate(a, 9000, "2027-03-11")
    statement = town.issue(a)
    expect lines(town.control, statement)
      == [(late, 5000, 8550, 42_750), (early, 2000, 9000, 18_000)]
    expect statement.int_at("cents") == 60_750
  })
}

test "a stop takes a backdated rate whatever its status, and no liters change" with scenarios {
  with_contractor((town, a) => {
    first = town.plan_stop(5000)
    _ = says(town.sipho, first, "delivery", 5000)
    _ = says(town.thandi, first, "confirmation", 4010)
    second = town.plan_stop(5000)
    _ = says(town.sipho, second, "delivery", 5000)
    third = town.plan_stop(5000)

    paths = ["/rounds", "/tanks", "/boards/running-dry", "/boards/neighborhoods", "/people"]
    shown = paths.map(path => town.control.get(path).body)
    town.backdate(a, 9000)
    expect paths.map(path => town.control.get(path).body) == shown
    expect totals(town.unbilled(a)) == (4010, 36_090, 1) and town.unbilled(a).int_at("held") == 5990
    expect town.control.get("/stops?status=on_the_way").text_at("items.0.id") == third

    expect says(town.control, first, "ruling", 4500).status() == 200
    _ = says(town.thandi, second, "confirmation", 5000)
    agree(town.sipho, town.thandi, third, 5000)
    _ = town.agreed_stop(5000)
    expect totals(town.issue(a)) == (19_500, 175_500, 4)
  })
}

test "a backdated rate is only for the stops that were planned with its contractor" with scenarios {
  with_contractor((town, a) => {
    b = add_contractor(town.control, "B", 7000)
    _ = town.agreed_stop(5000)
    assign(town.control, town.truck, none)
    _ = town.agreed_stop(5000)
    assign(town.control, town.truck, b)
    _ = town.agreed_stop(5000)

    town.backdate(a, 9000, "2000-01-01")
    expect [a, b].map(id => totals(town.unbilled(id))) == [(5000, 45_000, 1), (5000, 35_000, 1)]
    town.backdate(b, 7500)
    expect [a, b].map(id => totals(town.unbilled(id))) == [(5000, 45_000, 1), (5000, 37_500, 1)]
  })
}

test "the last rate to be backdated wins, even if the contractor already has it" with scenarios {
  with_contractor((town, a) => {
    move_clock(8 * 24h)
    for _ in 10..=12 {
      move_clock(24h)
      _ = town.agreed_stop(5000)
    }

    town.backdate(a, 9000, "2027-03-10")
    town.backdate(a, 8000, "2027-03-12")
    expect town.unbilled(a).int_at("cents") == 130_000
    expect town.control.patch("/contractors/{a}", `{"rate":7000}`).status() == 200
    expect town.unbilled(a).int_at("cents") == 130_000
    town.backdate(a, 7000, "2027-03-11")
    expect town.unbilled(a).int_at("cents") == 115_000

    kill()
    start([])
    expect town.unbilled(a).int_at("cents") == 115_000

    // A stop that's planned afterward has the rate of its own time.
    expect town.control.patch("/contractors/{a}", `{"rate":1000}`).status() == 200
    _ = town.agreed_stop(5000)
    expect town.unbilled(a).int_at("cents") == 120_000
  })
}

// README.md warns of this.
test "a since that was too early is only undone by backdating the old rate" with scenarios {
  with_contractor((town, a) => {
    _ = town.agreed_stop(1000)
    move_clock(24h)
    _ = town.agreed_stop(1000)
    for since in ["2026-03-02", "2027-03-02"] { town.backdate(a, 9000, since) }
    expect town.unbilled(a).int_at("cents") == 9000 + 9000

    town.backdate(a, 8550, "2026-03-02")
    town.backdate(a, 9000, "2027-03-02")
    expect town.unbilled(a).int_at("cents") == 8550 + 9000
  })
}

test "a request to backdate that's refused changes nothing" with scenarios {
  with_contractor((town, a) => {
    _ = (add_contractor(town.control, "B", 7000), town.agreed_stop(5000))
    (control, steward) = (town.control, town.thandi)
    for (caller, body, status, code) in [
      (control, `{"rate":9000,"since":"2027-03-02"}`, 400, "bad_days"),
      (control, `{"since":"2027-03-01"}`, 400, "no_rate"),
      (control, `{"name":"B","since":"2027-03-02"}`, 400, "no_rate"),
      (control, `{"name":"B","rate":9000,"since":"2027-03-02"}`, 400, "bad_days"),
      (control, `{"name":"B","rate":9000,"since":"2027-03-01"}`, 409, "taken"),
      (steward, `{"rate":9000,"since":"2027-03-01"}`, 403, "forbidden"),
      (control, `{"rate":9000,"since":"2027-02-30"}`, 400, "bad_request"),
      (control, `{"rate":9000,"since":null}`, 400, "bad_request"),
      (control, `{"rate":null,"since":"2027-03-01"}`, 400, "bad_request"),
    ] {
      expect_refusal(caller.patch("/contractors/{a}", body), status, code)
      expect control.get("/contractors").int_at("items.0.rate") == 8550
      expect town.unbilled(a).int_at("cents") == 42_750
    }

    expect control.patch("/contractors/nobody", `{"since":"2027-03-02"}`).status() == 404
    expect control.post("/contractors", `{"name":"C","rate":1,"since":"2027-03-01"}`).status()
      == 400
  })
}

test "backdating leaves a statement as it was, and the next has the difference" with scenarios {
  with_contractor((town, a) => {
    (clerk, stop) = (town.add_clerk(), town.agreed_stop(5000))
    first = pays(clerk, town.issue(a))
    town.backdate(a, 9000)
    expect totals(town.unbilled(a)) == (0, 2250, 1)
    second = town.issue(a)
    town.backdate(a, 8000)
    third = town.issue(a)
    expect_refusal(town.issue(a), 409, "nothing_to_bill")

    for statement in [first, second] {
      expect town.control.get(path_of(statement)).body == statement.body
    }

    // Once the others are void, the first is right again at its own rate.
    for statement in [third, second] { expect town.void(statement).status() == 200 }
    expect totals(town.unbilled(a)) == (0, -2750, 1)
    town.backdate(a, 8550)
    expect_refusal(town.issue(a), 409, "nothing_to_bill")
    expect [first, second, third].flat_map(statement => lines(town.control, statement))
      == [(stop, 5000, 8550, 42_750), (stop, 0, 9000, 2250), (stop, 0, 8000, -5000)]
  })
}

test "a billed stop gets no line for a rate that leaves its worth the same" with scenarios {
  with_contractor((town, a) => {
    (_, large) = (town.agreed_stop(10), town.agreed_stop(5000))
    expect totals(town.issue(a)) == (5010, 42_836, 2)
    town.backdate(a, 8551)
    expect lines(town.control, town.issue(a)) == [(large, 0, 8551, 5)]
  })
}

test "a driver can't issue or pay the difference that a backdated rate makes" with scenarios {
  with_contractor((town, a) => {
    sipho = town.sipho
    add_to_control(town.control, town.sipho)
    _ = (town.agreed_stop(5000), town.issue(a))
    town.backdate(a, 9000)
    expect_refusal(sipho.post("/contractors/{a}/statements", ""), 403, "wrong_person")
    expect_refusal(pays(sipho, town.issue(a)), 403, "wrong_person")
  })
}

// ## A driver's own pay

test "a driver in the control room can't set their own rate, or void their own statement"
    with scenarios {
  with_contractor((town, a) => {
    (sipho, path) = (town.sipho, "/contractors/{a}")
    b = add_contractor(town.control, "B", 8550)
    add_to_control(town.control, town.sipho)
    expect sipho.patch(path, `{"rate":9000}`).status() == 200
    stop = town.plan_stop(5000)
    expect_refusal(sipho.patch(path, `{"rate":8550}`), 403, "wrong_person")

    agree(town.sipho, town.thandi, stop, 5000)
    for body in [backdate_body(85_500, first_day), `{"name":"New","rate":9000}`] {
      expect_refusal(sipho.patch(path, body), 403, "wrong_person")
    }

    expect town.control.get("/contractors").text_at("items.0.name") == "A"
    expect sipho.patch(path, `{"name":"New"}`).int_at("rate") == 9000
    expect sipho.patch("/contractors/{b}", `{"rate":7000}`).status() == 200

    statement = town.issue(a)
    expect statement.int_at("number") == 1 and statement.int_at("cents") == 45_000
    expect_refusal(sipho.post("{path_of(statement)}/void", ""), 403, "wrong_person")
    expect town.void(statement).status() == 200
  })
}

test "a stop that never came bars its driver too, but only after every other refusal"
    with scenarios {
  with_contractor((town, a) => {
    add_to_control(town.control, town.sipho)
    round = town.ask(town.sipho).text_at("id")
    expect town.control.post("/rounds/{round}/call-off", "").status() == 200
    assign(town.control, town.truck, add_contractor(town.control, "B", 7000))
    move_clock(10 * 24h)
    for (body, status, code) in [
      (`{"rate":0}`, 400, "bad_request"),
      (`{"since":"2027-03-01"}`, 400, "no_rate"),
      (`{"rate":9000,"since":"2027-03-12"}`, 400, "bad_days"),
      (`{"name":"B","rate":9000}`, 409, "taken"),
      (`{"rate":9000,"since":"2027-03-11"}`, 403, "wrong_person"),
    ] {
      expect_refusal(town.sipho.patch("/contractors/{a}", body), status, code)
    }
  })
}

test "a driver who sets a rate and asks for work at once never changes it afterward"
    with scenarios {
  with_contractor((town, a) => {
    add_to_control(town.control, town.sipho)
    replies = simulate(only: [], () => tasks.map_index(2, i => match i {
      0 => town.ask(town.sipho, 5000)
      else => town.sipho.patch("/contractors/{a}", `{"rate":9000}`)
    }))

    agree(town.sipho, town.thandi, replies[0].text_at("stops.0.id"), 5000)
    rate = town.control.get("/contractors").int_at("items.0.rate")
    expect (replies[1].status(), rate, town.unbilled(a).int_at("cents")) is (200, 9000, 45_000)
      | (403, 8550, 42_750)
  })
}

// ## Failures

test "whatever fails or races with it, a rate is backdated to all of its stops or to none"
    with scenarios {
  set_time_limit(5m)
  with_contractor((town, a) => {
    (_, stop) = (town.agreed_stop(5000), town.plan_stop(5000))
    expect says(town.sipho, stop, "delivery", 3333).status() == 200
    path = "/contractors/{a}"
    replies = simulate(() => tasks.map_index(4, i => match i {
      0 => town.control.patch(path, `{"rate":9000,"since":"2027-03-01"}`)
      1 => town.control.patch(path, `{"rate":7000,"since":"2027-03-01"}`)
      2 => says(town.thandi, stop, "confirmation", 3333)
      else => town.control.post("{path}/statements", "")
    }))

    expect says(town.thandi, stop, "confirmation", 3333).status() is 200 | 409
    expect town.control.post("{path}/statements", "").status() is 201 | 409
    rate = town.control.get("/contractors").int_at("items.0.rate")
    if replies[..2].any(reply => reply.end is :status(200)) { expect rate != 8550 }

    shown = town.control.get("{path}/statements")
    cents = List.filled_by(shown.int_at("items.size"), i => shown.int_at("items.{i}.cents")).sum()
    expect (rate, cents) is (8550, 71_247) | (9000, 74_997) | (7000, 58_331)
  })
}
