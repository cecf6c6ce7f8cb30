import tasks
import server/scenarios { kill, move_clock, start, wait }
import ./scene {
  add_filling_point, add_neighborhood, add_tank, ask, drops, expect_refusal, in_town, Person, says,
  Town,
}

test "a round serves the clinic first, and divides the rest by people" with scenarios {
  in_town(town => {
    move_clock(1h)
    _ = add_tank(town.control, town.hill, "Big", people: 300)
    _ = add_tank(town.control, town.hill, "Clinic", level: 1000, reserve: 2000)
    round = town.ask(town.sipho)
    expect drops(round) == "Clinic 2000, Corner 1000, Big 3000"
    expect town.sipho.get("/me/rounds").text_at("items.0.id") == round.text_at("id")
    expect town.thandi.get("/rounds/{round.text_at("id")}").status() == 404
  })
}

test "a round leaves out tanks that are out of reach or out of service" with scenarios {
  in_town(town => {
    _ = add_tank(town.control, add_neighborhood(town.control, "Far"), "Far")
    _ = add_tank(town.control, town.hill, "Alley", road: :narrow)
    burst = add_tank(town.control, town.hill, "Burst")
    expect town.control.patch("/tanks/{burst}", `{"in_service":false}`).status() == 200
    round = town.ask(town.sipho)
    expect drops(round) == "Corner 5000"
    expect round.int_at("load") == 6000 and round.int_at("planned") == 5000
  })
}

test "the next truck goes to a tank that has no water on its way" with scenarios {
  in_town(town => {
    expect drops(town.ask(town.sipho, load: 2000)) == "Corner 2000"
    expect town.control.get("/tanks/{town.tank}").int_at("on_the_way") == 2000
    _ = add_tank(town.control, town.hill, "Low", level: 1000)
    expect drops(town.ask(town.hire("zodwa"), load: 3000)) == "Low 2000, Corner 1000"
  })
}

test "drivers who ask at the same time never overfill a tank" with scenarios {
  in_town(town => {
    drivers = ["ann", "bongi", "chris", "dumi"].map(name => town.hire(name))
    replies = simulate(only: [], () => tasks.map_index(4, i => town.ask(drivers[i], load: 2000)))
    given = replies.filter(reply => reply.status() == 201).map(reply => reply.int_at("planned"))
    expect given.sorted() == [1000, 2000, 2000]
    for reply in replies {
      if reply.status() != 201 { expect_refusal(reply, 409, "no_work") }
    }
  })
}

test "a driver is told why there's no round" with scenarios {
  in_town(town => {
    expect_refusal(town.ask(town.thandi), 403, "no_truck")
    expect_refusal(town.ask(town.sipho, load: 6001), 400, "bad_load")
    expect_refusal(town.sipho.post("/rounds", `{"filling_point":"x"}`), 400, "no_filling_point")

    _ = town.control.patch("/filling-points/{town.dam}", `{"is_open":false}`)
    expect_refusal(town.ask(town.sipho), 409, "closed")
    _ = town.control.patch("/filling-points/{town.dam}", `{"is_open":true}`)
    _ = town.control.patch("/trucks/{town.truck}", `{"in_service":false}`)
    expect_refusal(town.ask(town.sipho), 409, "out_of_service")
    _ = town.control.patch("/trucks/{town.truck}", `{"in_service":true}`)

    expect town.ask(town.sipho, load: 1000).status() == 201
    expect_refusal(town.ask(town.sipho), 409, "round_open")
    _ = town.control.patch(
      "/trucks/{town.truck}",
      json.object().put("driver", town.thandi.id).finish(),
    )
    expect_refusal(town.ask(town.thandi), 409, "round_open")
  })
}

test "calling off a round frees its room and its driver, and keeps what was delivered"
    with scenarios {
  in_town(town => {
    _ = add_tank(town.control, town.hill, "Low", level: 1000)
    round = town.ask(town.sipho, load: 3000)
    _ = says(town.sipho, round.text_at("stops.1.id"), "delivery", 1000)
    ended = town.control.post("/rounds/{round.text_at("id")}/call-off", "")
    expect ended.text_at("stops.0.status") == "called_off"
    expect ended.text_at("stops.1.status") == "unconfirmed"
    expect drops(town.ask(town.sipho)) == "Corner 4000, Low 2000"
  })
}

test "a truck that never comes holds a tank's room for 12 hours, even across a restart"
    with scenarios {
  in_town(town => {
    _ = town.plan_stop(5000)
    zodwa = town.hire("zodwa")
    move_clock(12h - 1m)
    wait(5s)
    expect_refusal(town.ask(zodwa), 409, "no_work")

    kill()
    move_clock(1m)
    start([])
    wait(5s)
    expect drops(town.ask(zodwa)) == "Corner 5000"
  })
}

test "a delivery that's heard of days late is credited, but doesn't fill the tank now"
    with scenarios {
  in_town(town => {
    stop = town.plan_stop(3000)
    move_clock(72h)
    wait(5s)
    expect says(town.thandi, stop, "confirmation", 3000).int_at("credited") == 3000
    expect town.tank_has("level") == 0
  })
}

test "a driver gets 100 rounds in a South African day" with scenarios {
  in_town(town => {
    for _ in 0..100 {
      expect says(town.sipho, town.plan_stop(100), "delivery", 1).status() == 200
    }

    move_clock(12h + 58m)  // The scene began at 11:00 there.
    expect_refusal(town.ask(town.sipho), 409, "too_many")
    move_clock(2m)
    expect town.ask(town.sipho).status() == 201
  })
}

// ## A token drop

// Tank A has been dry for 72 hours, and four others, named for their people, for one. Returns a
// filling point that serves them all, and one that serves only A.
fn after_three_dry_days(town: Town) -> (Text, Text) {
  (flats, vlei) = (add_neighborhood(town.control, "Flats"), add_neighborhood(town.control, "Vlei"))
  _ = add_tank(town.control, flats, "A", people: 400, daily_use: none)
  move_clock(71h)
  for people in reverse 100..104 {
    _ = add_tank(town.control, vlei, "P{people}", people, daily_use: none)
  }

  move_clock(1h)
  (
    add_filling_point(town.control, "All", [flats, vlei]),
    add_filling_point(town.control, "A", [flats]),
  )
}

test "a token drop doesn't cost a dry tank its turn, whether or not it has come" with scenarios {
  in_town(town => {
    (for_all, _) = after_three_dry_days(town)
    first = ask(town.sipho, for_all, load: 100)
    expect drops(first) == "A 100"

    // The board still goes by when the water runs out.
    if each(false, true) {
      _ = says(town.sipho, first.text_at("stops.0.id"), "delivery", 100)
      board = town.control.get("/boards/running-dry")
      expect board.text_at("items.5.name") == "A"
    }

    expect drops(ask(town.hire("zodwa", 10_000), for_all))
      == "A 4900, P103 1717, P102 1700, P101 1683"
  })
}

test "a clinic below its reserve still comes before a tank that has kept its turn" with scenarios {
  in_town(town => {
    move_clock(72h)
    _ = says(town.sipho, town.plan_stop(100), "delivery", 100)
    _ = add_tank(town.control, town.hill, "Clinic", level: 1000, reserve: 2000)
    expect drops(town.ask(town.sipho, load: 1100)) == "Clinic 1000, Corner 100"
  })
}

test "an eighth of a day's use ends a dry tank's wait, and a liter less doesn't" with scenarios {
  in_town(town => {
    (for_all, for_a) = after_three_dry_days(town)
    load = each(1249, 1250)
    expect drops(ask(town.sipho, for_a, load)) == "A {load}"

    second = drops(ask(town.hire("zodwa", 10_000), for_all))
    if load == 1249 {
      expect second.starts_with("A 3751, ")
    } else {
      expect second == "P103 2537, P102 2512, P101 2488, P100 2463"
    }
  })
}

// ## Skipped tanks

const first_four = "T1 2500, T2 2500, T3 2500, T4 2500"

// Five tanks ran dry an hour apart, and Musa has just skipped the first four. Returns Musa and the
// filling point.
fn after_four_skips(town: Town) -> (Person, Text) {
  vlei = add_neighborhood(town.control, "Vlei")
  for number in 1..=5 {
    _ = add_tank(town.control, vlei, "T{number}", daily_use: none)
    move_clock(1h)
  }

  (musa, point) = (town.hire("musa", 10_000), add_filling_point(town.control, "Borehole", [vlei]))
  round = ask(musa, point)
  expect drops(round) == first_four
  for i in 0..4 {
    expect says(musa, round.text_at("stops.{i}.id"), "delivery", 0).status() == 200
  }

  (musa, point)
}

test "a driver isn't sent back to tanks that they've skipped, but another is" with scenarios {
  in_town(town => {
    (musa, point) = after_four_skips(town)
    expect drops(ask(musa, point)) == "T5 5000"
    expect drops(ask(town.hire("zodwa", 10_000), point)) == first_four
  })
}

test "a skipped tank is back in its driver's reach after four hours" with scenarios {
  in_town(town => {
    (musa, point) = after_four_skips(town)
    pause = each(4h - 1s, 4h)
    move_clock(pause)
    expect drops(ask(musa, point)) == if pause == 4h { first_four } else { "T5 5000" }
  })
}

test "a skip holds for a clinic, after a restart, and whatever the steward says" with scenarios {
  in_town(town => {
    _ = town.control.patch("/tanks/{town.tank}", `{"in_service":false}`)
    clinic = add_tank(town.control, town.hill, "Clinic", reserve: 2000)
    scene.appoint(town.control, clinic, town.thandi)
    stop = town.plan_stop(1000)
    move_clock(3h)
    _ = says(town.sipho, stop, "delivery", 0)
    expect says(town.thandi, stop, "confirmation", each(0, 500)).status() == 200

    kill()
    move_clock(3h)
    start([])
    expect_refusal(town.ask(town.sipho), 409, "no_work")
  })
}
