import tasks
import server/scenarios { move_clock, Reply }
import ./scene {
  appoint, drops, expect_refusal, in_town, join, level_and_daily_use, Person, reports, says, Town,
  with_key,
}

test "delivered water goes into the tank once, and frees the driver" with scenarios {
  in_town(town => {
    stop = town.plan_stop(3000)
    expect town.thandi.get("/tanks/{town.tank}/stops").text_at("items.0.id") == stop
    expect says(town.sipho, stop, "delivery", 3000).text_at("status") == "unconfirmed"
    expect town.tank_has("level") == 3000 and town.tank_has("on_the_way") == 0

    move_clock(2h)
    confirmed = says(town.thandi, stop, "confirmation", 3000)
    expect confirmed.text_at("status") == "confirmed" and confirmed.int_at("credited") == 3000
    expect town.tank_has("level") == 2800
    expect drops(town.ask(town.sipho)) == "Corner 2200"
  })
}

test "a steward can confirm first, and give the level too" with scenarios {
  in_town(town => {
    stop = town.plan_stop(3000)
    expect says(town.thandi, stop, "confirmation", 3000, level: 5001).status() == 400
    expect says(town.thandi, stop, "confirmation", 3000, level: 3400).int_at("credited") == 3000
    expect says(town.sipho, stop, "delivery", 3000).text_at("status") == "confirmed"
    expect town.tank_has("level") == 3400
  })
}

test "a load that never came earns nothing, and the tank gets its place back" with scenarios {
  in_town(town => {
    dry_at = town.control.get("/tanks/{town.tank}").text_at("dry_at")
    stop = town.plan_stop(5000)
    move_clock(1h)
    _ = says(town.sipho, stop, "delivery", 5000)
    move_clock(1h)
    _ = reports(town.thandi, town.tank, 0)
    denied = says(town.thandi, stop, "confirmation", 0)
    expect denied.text_at("status") == "disputed" and denied.int_at("credited") == 0
    expect town.control.get("/tanks/{town.tank}").text_at("dry_at") == dry_at
    expect town.tank_has("daily_use") == 2400
  })
}

test "nobody answers for another, and a driver can't be their own witness" with scenarios {
  in_town(town => {
    stop = town.plan_stop(3000)
    expect says(town.hire("zodwa"), stop, "delivery", 3000).status() == 404
    expect says(town.sipho, stop, "confirmation", 3000).status() == 404
    expect says(town.control, stop, "confirmation", 1).status() == 404
    appoint(town.control, town.tank, town.sipho)
    expect says(town.sipho, stop, "confirmation", 3000).status() == 403
    expect says(town.thandi, stop, "confirmation", 3001).status() == 400
  })
}

test "when two stewards and the driver answer at once, the water counts once" with scenarios {
  in_town(town => {
    lindi = join("lindi")
    appoint(town.control, town.tank, lindi)
    stop = town.plan_stop(3000)
    answers = [(town.sipho, "delivery"), (town.thandi, "confirmation"), (lindi, "confirmation")]
    statuses = simulate(
      only: [],
      () => tasks.map_index(3, i => says(answers[i].0, stop, answers[i].1, 3000).status()),
    )
    expect statuses.sorted() == [200, 200, 409]
    expect town.tank_has("level") == 3000
  })
}

test "the control room sees a dispute, and its ruling sets the credit and the level"
    with scenarios {
  in_town(town => {
    stop = town.plan_stop(3000)
    _ = says(town.sipho, stop, "delivery", 3000)
    _ = says(town.thandi, stop, "confirmation", 1000, note: "A leak")
    disputes = town.control.get("/stops?status=disputed")
    expect disputes.text_at("items.0.confirmation.note") == "A leak"
    expect disputes.int_at("items.0.credited") == 1000

    expect says(town.sipho, stop, "ruling", 3000).status() == 403
    expect says(town.control, stop, "ruling", 1500).int_at("credited") == 1500
    expect town.tank_has("level") == 1500
    expect town.control.get("/stops?status=disputed").int_at("items.size") == 0
  })
}

test "of a ruling and a driver's agreement that come at once, only the first is taken"
    with scenarios {
  in_town(town => {
    stop = town.plan_stop(3000)
    _ = says(town.thandi, stop, "confirmation", 3000)
    answers = [(town.control, "ruling", 0), (town.sipho, "delivery", 3000)]
    statuses = simulate(
      only: [],
      () => tasks.map_index(2, i => says(answers[i].0, stop, answers[i].1, answers[i].2).status()),
    )
    expect statuses.sorted() == [200, 409]
    liters = if statuses[0] == 200 { 0 } else { 3000 }
    expect town.sipho.get("/me").int_at("credited") == liters
    expect town.tank_has("level") == liters
  })
}

test "a steward who reports the new level and then confirms doesn't double the water"
    with scenarios {
  in_town(town => {
    stop = town.plan_stop(2000)
    move_clock(1h)
    _ = reports(town.thandi, town.tank, 2000)
    _ = says(town.thandi, stop, "confirmation", 2000)
    expect town.tank_has("level") == 2000
  })
}

test "water that a report has shown isn't doubled when the steward corrects the driver"
    with scenarios {
  in_town(town => {
    stop = town.plan_stop(5000)
    move_clock(1h)
    _ = reports(town.thandi, town.tank, 2000)
    _ = says(town.sipho, stop, "delivery", 5000)
    _ = says(town.thandi, stop, "confirmation", 2000)
    expect town.tank_has("level") == 2000
  })
}

test "a steward can't give a truck's room away by answering 0 before it has come" with scenarios {
  in_town(town => {
    expect_refusal(says(town.thandi, town.plan_stop(3000), "confirmation", 0), 409, "not_reported")
    expect town.tank_has("on_the_way") == 3000
  })
}

// README.md tells stewards and the control room to do this.
test "a wrong guess at when a truck came is put right by a report and a setting" with scenarios {
  in_town(town => {
    stop = town.plan_stop(3000)
    move_clock(13h)
    _ = reports(town.thandi, town.tank, 0)
    move_clock(1h)
    _ = says(town.thandi, stop, "confirmation", 3000)
    expect town.tank_has("level") == 0 and town.tank_has("daily_use") == 4800

    _ = reports(town.thandi, town.tank, 3000)
    fixed = town.control.patch("/tanks/{town.tank}", `{"daily_use":2400}`)
    expect level_and_daily_use(fixed) == (3000, 2400)
    _ = says(town.sipho, stop, "delivery", 3000)
    move_clock(1h)
    expect town.water() == (2900, 2400)
  })
}

// README.md warns of this too.
test "a truck that comes back after a skip is dated to the skip, and can be put right"
    with scenarios {
  in_town(town => {
    stop = town.plan_stop(5000)
    move_clock(1h)
    _ = says(town.sipho, stop, "delivery", 0)
    move_clock(1h)
    _ = reports(town.thandi, town.tank, 0)
    move_clock(1h)
    confirmed = says(town.thandi, stop, "confirmation", 5000)
    expect confirmed.text_at("status") == "disputed" and town.credit() == 0
    expect town.water() == (0, 4800)

    _ = reports(town.thandi, town.tank, 5000)
    expect town.control.patch("/tanks/{town.tank}", `{"daily_use":2400}`).status() == 200
    expect says(town.control, stop, "ruling", 5000).status() == 200 and town.credit() == 5000
    move_clock(1h)
    expect town.water() == (4900, 2400)
  })
}

// ## A level that comes late

test "a level from two days ago is refused, and the stop is confirmed without it" with scenarios {
  in_town(town => {
    stop = town.plan_stop(5000)
    _ = says(town.sipho, stop, "delivery", 5000)
    move_clock(48h)
    expect_refusal(says(town.thandi, stop, "confirmation", 5000, level: 5000), 409, "stale_level")
    expect town.water() == (200, 2400)
    expect town.control.get("/stops?status=unconfirmed").text_at("items.0.id") == stop

    expect says(town.thandi, stop, "confirmation", 5000).status() == 200
    expect town.sipho.get("/me").int_at("credited") == 5000 and town.water() == (200, 2400)
    expect drops(town.ask(town.sipho)) == "Corner 4800"
  })
}

// A scene's requests take time, so these stay a second away from the limit.
test "a level is taken for an hour after the driver's report" with scenarios {
  in_town(town => {
    stop = town.plan_stop(5000)
    _ = says(town.sipho, stop, "delivery", 5000)
    (pause, is_late) = each((1h - 1s, false), (1h + 1s, true))
    move_clock(pause)
    reply = says(town.thandi, stop, "confirmation", 5000, level: 4900)
    if is_late { expect_refusal(reply, 409, "stale_level") } else { expect reply.status() == 200 }
    expect town.water() == (4900, 2400)
  })
}

test "until the driver reports, a level is taken for 12 hours after the plan" with scenarios {
  in_town(town => {
    stop = town.plan_stop(5000)
    (pause, is_late) = each((12h - 1s, false), (12h + 1s, true))
    move_clock(pause)
    reply = says(town.thandi, stop, "confirmation", 5000, level: 5000)
    if is_late { expect_refusal(reply, 409, "stale_level") } else { expect reply.status() == 200 }
  })
}

test "a driver's late report gives the steward another hour for a level" with scenarios {
  in_town(town => {
    stop = town.plan_stop(5000)
    move_clock(14h)
    _ = says(town.sipho, stop, "delivery", 5000)
    move_clock(1m)
    expect says(town.thandi, stop, "confirmation", 5000, level: 5000).status() == 200
  })
}

test "a confirmation's other refusals come before that of a late level" with scenarios {
  in_town(town => {
    stop = town.plan_stop(3000)
    move_clock(13h)
    expect_refusal(says(town.thandi, stop, "confirmation", 3001, level: 3000), 400, "over_plan")
    expect_refusal(says(town.thandi, stop, "confirmation", 0, level: 3000), 409, "not_reported")
    expect_refusal(says(town.thandi, stop, "confirmation", 3000, level: 5001), 400, "bad_level")
    expect says(town.thandi, stop, "confirmation", 3000).status() == 200
    expect_refusal(
      says(town.thandi, stop, "confirmation", 3000, level: 3000),
      409,
      "already_answered",
    )
  })
}

// ## A busy tank

// Its people use next to nothing, so its level is all that has been delivered.
fn at_large_tank(scene: fn(Town)) {
  in_town(town => {
    changes = `{"capacity":200000,"daily_use":1}`
    expect town.control.patch("/tanks/{town.tank}", changes).status() == 200
    scene(town)
  })
}

test "a driver can't make a false delivery stick by skipping the tank many times" with scenarios {
  at_large_tank(town => {
    stop = town.plan_stop(6000)
    _ = says(town.sipho, stop, "delivery", 6000)
    for _ in 0..30 {
      _ = says(town.sipho, town.plan_stop(6000), "delivery", 0)
      move_clock(4h)
    }

    expect says(town.thandi, stop, "confirmation", 0).text_at("status") == "disputed"
    expect town.tank_has("level") == 0
  })
}

test "a day's loads are all in the tank when they're confirmed later, newest first" with scenarios {
  at_large_tank(town => {
    var stops = List<Text>()
    for _ in 0..30 {
      round = town.ask(town.sipho)
      stops.push(round.text_at("stops.0.id"))
      _ = town.control.post("/rounds/{round.text_at("id")}/call-off", "")
      move_clock(10m)
    }

    move_clock(12h)
    for stop in stops.reversed() { _ = says(town.thandi, stop, "confirmation", 6000) }

    expect town.sipho.get("/me").int_at("credited") == 180_000
    expect town.tank_has("level") == 180_000
  })
}

test "water that a report has shown isn't doubled, though many reports have followed"
    with scenarios {
  at_large_tank(town => {
    stop = town.plan_stop(6000)
    for _ in 0..30 {
      move_clock(15m)
      _ = reports(town.thandi, town.tank, 6000)
    }

    _ = says(town.sipho, stop, "delivery", 6000)
    expect town.tank_has("level") == 6000
  })
}

// ## Failures

// Sipho's delivery and Thandi's confirmation of it, and Zodwa's request for work.
fn busy_minute(town: Town, zodwa: Person, stop: Str) -> List<Reply> {
  tasks.map_index(3, i => match i {
    0 => says(with_key(town.sipho, "delivery"), stop, "delivery", 3000)
    1 => says(with_key(town.thandi, "confirmation"), stop, "confirmation", 3000)
    else => town.ask(with_key(zodwa, "round"))
  })
}

test "whatever fails, what was acknowledged is kept, and a retry doesn't count twice"
    with scenarios {
  set_time_limit(5m)
  in_town(town => {
    (zodwa, stop) = (town.hire("zodwa"), town.plan_stop(3000))
    _ = town.control.patch("/tanks/{town.tank}", `{"daily_use":1}`)
    replies = simulate(() => busy_minute(town, zodwa, stop))
    if replies[1].end is :status(200) { expect town.sipho.get("/me").int_at("credited") == 3000 }

    if replies[2].end is :status(201) { expect town.tank_has("on_the_way") >= 2000 }

    expect busy_minute(town, zodwa, stop).map(reply => reply.status()) == [200, 200, 201]
    expect town.sipho.get("/me").int_at("credited") == 3000
    expect town.tank_has("level") == 3000 and town.tank_has("on_the_way") == 2000
  })
}
