import json
import tasks
import server/scenarios { kill, move_clock, start }
import ./scene {
  add_contractor, add_to_control, agree, assign, expect_refusal, in_town, lines, path_of, pays,
  says, totals, with_contractor,
}

test "what's unbilled or held is counted up to a day" with scenarios {
  with_contractor((town, a) => {
    _ = town.agreed_stop(5000)
    _ = says(town.sipho, town.plan_stop(5000), "delivery", 700)
    move_clock(24h)
    disputed = town.plan_stop(5000)
    _ = says(town.sipho, disputed, "delivery", 5000)
    _ = says(town.thandi, disputed, "confirmation", 3333)

    for (through, expected, held) in [
      ("2027-02-28", (0, 0, 0), 0),
      ("2027-03-01", (5000, 42_750, 1), 700),
      ("2027-03-02", (8333, 71_247, 2), 2367),
      ("", (8333, 71_247, 2), 2367),
    ] {
      shown = town.unbilled(a, through)
      expect totals(shown) == expected and shown.int_at("held") == held
    }

    other = town.unbilled(add_contractor(town.control, "B", 7000))
    expect totals(other) == (0, 0, 0) and other.int_at("held") == 0
    expect_refusal(town.unbilled(a, "2027-03-03"), 400, "bad_days")
    expect town.unbilled(a, "2027-02-30").status() == 400
    expect town.unbilled("nobody").status() == 404
  })
}

test "a statement bills what's credited, once" with scenarios {
  with_contractor((town, a) => {
    (first, second) = (town.agreed_stop(5000), town.agreed_stop(3333))
    expect totals(town.unbilled(a)) == (8333, 71_247, 2) and town.unbilled(a).int_at("held") == 0
    statement = town.issue(a)
    expect statement.status() == 201 and statement.int_at("number") == 1
    expect totals(statement) == (8333, 71_247, 2)
    expect lines(town.control, statement)
      == [(first, 5000, 8550, 42_750), (second, 3333, 8550, 28_497)]
    expect_refusal(town.issue(a), 409, "nothing_to_bill")
    expect town.credit() == 8333
  })
}

test "of ten requests to issue at once, one gets the statement" with scenarios {
  with_contractor((town, a) => {
    for liters in [5000, 3333] { _ = town.agreed_stop(liters) }
    replies = simulate(only: [], () => tasks.map_index(10, _ => town.issue(a)))
    expect replies.filter(reply => reply.status() == 201).map(totals) == [(8333, 71_247, 2)]
    for reply in replies {
      if reply.status() != 201 { expect_refusal(reply, 409, "nothing_to_bill") }
    }
  })
}

test "liters are held until they're credited, and a ruling is billed on the next statement"
    with scenarios {
  with_contractor((town, a) => {
    stop = town.plan_stop(5000)
    _ = says(town.sipho, stop, "delivery", 5000)
    expect totals(town.unbilled(a)) == (0, 0, 0) and town.unbilled(a).int_at("held") == 5000
    expect_refusal(town.issue(a), 409, "nothing_to_bill")

    _ = says(town.thandi, stop, "confirmation", 4010)
    expect town.unbilled(a).int_at("held") == 990
    first = town.issue(a)
    expect totals(first) == (4010, 34_286, 1) and town.unbilled(a).int_at("held") == 990

    _ = says(town.control, stop, "ruling", 4500)
    expect town.unbilled(a).int_at("held") == 0
    second = town.issue(a)
    expect second.int_at("number") == 2 and lines(town.control, second) == [(stop, 490, 8550, 4189)]
    expect town.control.get(path_of(first)).body == first.body
    expect lines(town.control, first) == [(stop, 4010, 8550, 34_286)]

    page = town.control.get("/contractors/{a}/statements?limit=1")
    rest = town.control.get("/contractors/{a}/statements?from={page.text_at("next")}")
    expect (page.json_at("items"), rest.json_at("items")) == ("[{second.body}]", "[{first.body}]")
  })
}

test "a stop is billed to the contractor and at the rate that it was planned with" with scenarios {
  with_contractor((town, a) => {
    b = add_contractor(town.control, "B", 7000)
    first = town.plan_stop(5000)
    expect town.control.patch("/contractors/{a}", `{"rate":9000}`).status() == 200
    assign(town.control, town.truck, b)
    agree(town.sipho, town.thandi, first, 5000)
    second = town.agreed_stop(5000)
    assign(town.control, town.truck, a)
    third = town.agreed_stop(5000)
    assign(town.control, town.truck, none)
    _ = town.agreed_stop(5000)

    (for_a, for_b) = (town.issue(a), town.issue(b))
    expect for_a.int_at("number") == 1 and for_b.int_at("number") == 1
    expect lines(town.control, for_a) == [(first, 5000, 8550, 42_750), (third, 5000, 9000, 45_000)]
    expect lines(town.control, for_b) == [(second, 5000, 7000, 35_000)]
    expect town.credit() == 20_000

    line = json.object()
      .put("stop", first)
      .put("day", "2027-03-01")
      .put("truck", town.truck)
      .put("driver", town.sipho.id)
      .put("tank", town.tank)
      .put("liters", 5000)
      .put("rate", 8550)
      .put("cents", 42_750)
    expect town.control.get("{path_of(for_a)}/lines").json_at("items.0") == line.finish()
  })
}

test "a stop belongs to the South African day that it was planned on" with scenarios {
  with_contractor((town, a) => {
    move_clock(9 * 24h + 12h + 30m)  // from 11:00 on 1 March to 23:30 on the 10th
    late = town.plan_stop(5000)
    move_clock(1h)
    agree(town.sipho, town.thandi, late, 5000)
    move_clock(10m)
    early = town.plan_stop(5000)
    move_clock(20m)
    agree(town.sipho, town.thandi, early, 2000)
    move_clock(10m)

    expect_refusal(town.issue(a, "2027-03-12"), 400, "bad_days")
    first = town.issue(a, "2027-03-10")
    expect totals(first) == (5000, 42_750, 1) and first.text_at("through") == "2027-03-10"
    expect town.control.get("{path_of(first)}/lines").text_at("items.0.day") == "2027-03-10"
    second = town.control.post("/contractors/{a}/statements", "")
    expect totals(second) == (2000, 17_100, 1) and second.text_at("through") == "2027-03-11"
  })
}

test "a statement's day is read from the body, and ignored in the address" with scenarios {
  with_contractor((town, a) => {
    for _ in 0..2 {
      _ = town.agreed_stop(2000)
      move_clock(24h)
    }

    first = town.control.post("/contractors/{a}/statements?through=2027-03-01", "")
    expect first.text_at("through") == "2027-03-03" and first.int_at("cents") == 34_200
    expect town.void(first).status() == 200
    second = town.issue(a, "2027-03-01")
    expect second.int_at("number") == 2 and second.int_at("cents") == 17_100
  })
}

test "an unknown contractor or statement isn't found" with scenarios {
  in_town(town => {
    expect town.issue("x").status() == 404
    expect town.control.post("/statements/x/void", "").status() == 404
    expect town.control.post("/statements/x/payment", `{"reference":"1"}`).status() == 404
    for path in ["/contractors/x/statements", "/statements/x", "/statements/x/lines"] {
      expect town.control.get(path).status() == 404
    }
  })
}

test "credit that's lost after it was paid for is taken back by the next statement" with scenarios {
  with_contractor((town, a) => {
    (clerk, stop) = (town.add_clerk(), town.plan_stop(5000))
    _ = says(town.thandi, stop, "confirmation", 5000)
    first = town.issue(a)
    expect pays(clerk, first).int_at("cents") == 42_750

    _ = says(town.sipho, stop, "delivery", 4000)
    expect town.unbilled(a).int_at("held") == 0
    second = town.issue(a)
    expect second.int_at("number") == 2 and totals(second) == (-1000, -8550, 1)
    expect pays(clerk, second).text_at("status") == "paid"
  })
}

test "a ruling takes back what was paid for a truck that never came" with scenarios {
  in_town(town => {
    (control, zodwa) = (town.control, town.hire("zodwa"))
    (a, b) = (add_contractor(control, "A", 8550), add_contractor(control, "B", 8550))
    assign(control, town.truck, a)
    assign(control, zodwa.get("/me/truck").text_at("id"), b)
    round = town.ask(town.sipho, 2000)
    expect control.post("/rounds/{round.text_at("id")}/call-off", "").status() == 200
    (wrong, right) = (round.text_at("stops.0.id"), town.ask(zodwa, 2000).text_at("stops.0.id"))
    agree(zodwa, town.thandi, right, 2000)
    expect says(town.thandi, wrong, "confirmation", 2000).text_at("status") == "confirmed"
    expect town.tank_has("level") == 4000 and town.credit() == 2000
    expect pays(town.add_clerk(), town.issue(a)).int_at("cents") == 17_100

    expect_refusal(says(control, wrong, "ruling", 2001), 400, "outside_dispute")
    expect says(control, wrong, "ruling", 0).text_at("status") == "settled"
    expect town.tank_has("level") == 2000 and town.tank_has("daily_use") == 2400
    expect town.credit() == 0
    second = town.issue(a)
    expect second.int_at("number") == 2
      and lines(town.control, second) == [(wrong, -2000, 8550, -17_100)]
    expect town.unbilled(b).int_at("cents") == 17_100

    expect_refusal(says(town.sipho, wrong, "delivery", 2000), 409, "already_answered")
    expect_refusal(says(control, wrong, "ruling", 2000), 409, "already_answered")
    expect_refusal(says(control, right, "ruling", 2000), 409, "not_disputed")
  })
}

test "a statement is paid once, and not by its issuer or one of its drivers" with scenarios {
  with_contractor((town, a) => {
    (sipho, nomsa) = (town.sipho, town.add_clerk())
    add_to_control(town.control, town.sipho)
    _ = town.agreed_stop(5000)
    expect_refusal(sipho.post("/contractors/{a}/statements", ""), 403, "wrong_person")
    statement = town.issue(a)
    expect statement.int_at("number") == 1 and statement.text_at("status") == "issued"
    expect statement.text_at("issued_by") == town.control.id
    expect statement.json_at("paid_by") == "null"

    for payer in [town.control, sipho] {
      expect_refusal(pays(payer, statement), 403, "wrong_person")
    }

    move_clock(24h)
    paid = pays(nomsa, statement)
    expect paid.status() == 200 and paid.text_at("status") == "paid"
    expect paid.text_at("reference") == "EFT 1042" and paid.text_at("paid_by") == nomsa.id
    expect paid.text_at("issued_at").starts_with("2027-03-01")
    expect paid.text_at("paid_at").starts_with("2027-03-02")
    for payer in [nomsa, town.control, sipho] {
      expect_refusal(pays(payer, statement), 409, "not_issued")
    }

    expect_refusal(town.void(statement), 409, "not_issued")

    kill()
    start([])
    expect town.control.get(path_of(statement)).body == paid.body
  })
}

test "a driver in the control room may issue and pay statements that have none of their stops"
    with scenarios {
  with_contractor((town, a) => {
    add_to_control(town.control, town.sipho)
    zodwa = town.hire("zodwa")
    assign(town.control, zodwa.get("/me/truck").text_at("id"), a)
    for _ in 0..2 {
      agree(zodwa, town.thandi, town.ask(zodwa, 5000).text_at("stops.0.id"), 5000)
      move_clock(24h)
    }

    _ = town.agreed_stop(5000)
    expect pays(town.sipho, town.issue(a, "2027-03-01")).status() == 200
    path = "/contractors/{a}/statements"
    expect_refusal(town.sipho.post(path, ""), 403, "wrong_person")
    expect town.sipho.post(path, `{"through":"2027-03-02"}`).status() == 201
  })
}

test "a reference has 1 to 80 characters, unless the statement is refused first" with scenarios {
  with_contractor((town, a) => {
    _ = town.agreed_stop(5000)
    (clerk, statement, longest) = (town.add_clerk(), town.issue(a), "é".repeat(80))
    for bad in ["", " ", longest + "x"] { expect pays(clerk, statement, bad).status() == 400 }
    expect pays(clerk, statement, longest).text_at("reference") == longest
    for bad in ["", "a\nb"] {
      expect_refusal(pays(clerk, statement, bad), 409, "not_issued")
    }
  })
}

test "statements are voided from the latest back, and their lines are billed again" with scenarios {
  with_contractor((town, a) => {
    _ = town.agreed_stop(5000)
    first = town.issue(a)
    stop = town.agreed_stop(2000)
    second = town.issue(a)
    expect_refusal(town.void(first), 409, "not_latest")

    voided = town.void(second)
    expect voided.status() == 200 and voided.text_at("status") == "void"
    expect voided.text_at("voided_by") == second.text_at("issued_by")
    expect voided.text_at("voided_at").starts_with("2027-03-01")
    expect voided.int_at("number") == 2 and totals(voided) == totals(second)
    expect lines(town.control, second) == [(stop, 2000, 8550, 17_100)]
    expect_refusal(pays(town.add_clerk(), second), 409, "not_issued")
    expect_refusal(town.void(second), 409, "not_issued")
    expect totals(town.unbilled(a)) == (2000, 17_100, 1)

    expect town.void(first).status() == 200
    third = town.issue(a)
    expect third.int_at("number") == 3 and totals(third) == (7000, 59_850, 2)
    expect_refusal(town.void(first), 409, "not_issued")
  })
}

test "a stop that has lost all its credit needs no line once its statement is void" with scenarios {
  with_contractor((town, a) => {
    stop = town.plan_stop(5000)
    _ = says(town.thandi, stop, "confirmation", 5000)
    statement = town.issue(a)
    _ = says(town.sipho, stop, "delivery", 0)
    expect totals(town.unbilled(a)) == (-5000, -42_750, 1)
    expect town.void(statement).status() == 200
    expect_refusal(town.issue(a), 409, "nothing_to_bill")
  })
}

test "a statement that's paid and voided at once is only one of them" with scenarios {
  with_contractor((town, a) => {
    _ = town.agreed_stop(5000)
    (clerk, statement) = (town.add_clerk(), town.issue(a))
    replies = simulate(only: [], () => tasks.map_index(3, i => match i {
      0 => pays(clerk, statement)
      1 => town.void(statement)
      else => town.issue(a)
    }))

    expect replies[..2].map(reply => reply.status()).sorted() == [200, 409]
    is_paid = replies[0].status() == 200
    expect town.control.get(path_of(statement)).text_at("status")
      == if is_paid { "paid" } else { "void" }
    rebilled = if replies[2].status() == 201 { replies[2].int_at("liters") } else { 0 }
    expect rebilled + town.unbilled(a).int_at("liters") == if is_paid { 0 } else { 5000 }
  })
}

test "a steward or a driver gets 403 from every route about money" with scenarios {
  with_contractor((town, a) => {
    _ = town.agreed_stop(5000)
    (contractor, statement) = ("/contractors/{a}", path_of(town.issue(a)))
    for outsider in [town.thandi, town.sipho] {
      for path in [
        "/contractors",
        "{contractor}/statements",
        "{contractor}/unbilled",
        statement,
        "{statement}/lines",
      ] {
        expect outsider.get(path).status() == 403
      }

      for path in [
        "/contractors",
        "{contractor}/statements",
        "{statement}/payment",
        "{statement}/void",
      ] {
        expect outsider.post(path, "").status() == 403
      }

      expect outsider.patch(contractor, `{"rate":9000}`).status() == 403
    }
  })
}

// ## Failures

test "whatever fails, an acknowledged statement is kept, and nothing is billed twice"
    with scenarios {
  set_time_limit(5m)
  with_contractor((town, a) => {
    (_, stop) = (town.agreed_stop(5000), town.plan_stop(5000))
    expect says(town.sipho, stop, "delivery", 3333).status() == 200
    path = "/contractors/{a}"
    replies = simulate(() => tasks.map_index(3, i => match i {
      0 => says(town.thandi, stop, "confirmation", 3333)
      else => town.control.post("{path}/statements", "")
    }))

    expect says(town.thandi, stop, "confirmation", 3333).status() is 200 | 409
    expect town.control.post("{path}/statements", "").status() is 201 | 409
    shown = town.control.get("{path}/statements")
    for reply in replies[1..] {
      if reply.end is :status(201) { expect shown.body.contains(reply.body) }
    }

    count = shown.int_at("items.size")
    expect List.filled_by(count, i => shown.int_at("items.{i}.number"))
      == List.filled_by(count, i => count - i)
    expect List.filled_by(count, i => shown.int_at("items.{i}.cents")).sum() == 71_247
  })
}
