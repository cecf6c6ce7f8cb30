import tasks
import server/scenarios { move_clock }
import ./scene {
  add_neighborhood, add_tank, expect_refusal, in_town, join, level_and_daily_use, log_in, reports,
  says, Town, with_server,
}

test "a steward's report sets the level and corrects the rate of use" with scenarios {
  with_server(() => {
    (control, thandi) = (log_in("admin"), join("thandi"))
    tank = add_tank(control, add_neighborhood(control, "Hill"), "A", level: 5000)
    scene.appoint(control, tank, thandi)
    move_clock(24h)
    expect thandi.get("/tanks/{tank}").int_at("level") == 2600

    report = reports(thandi, tank, 1400)
    expect report.int_at("level") == 1400 and report.int_at("daily_use") == 3000
    expect thandi.get("/me/tanks").int_at("items.0.level") == 1400
    for level in [5001, -1] { expect reports(thandi, tank, level).status() == 400 }
  })
}

test "only a tank's own stewards speak for it, until they're dismissed" with scenarios {
  with_server(() => {
    (control, thandi) = (log_in("admin"), join("thandi"))
    hill = add_neighborhood(control, "Hill")
    (hers, other) = (add_tank(control, hill, "A"), add_tank(control, hill, "B"))
    scene.appoint(control, hers, thandi)
    expect control.get("/tanks/{hers}/stewards").text_at("items.0.person") == thandi.id
    expect control.put("/tanks/{hers}/stewards/nobody", "").status() == 400
    expect reports(control, hers, 1).status() == 404
    expect reports(thandi, other, 1).status() == 404
    expect thandi.get("/tanks/{other}").status() == 404

    expect control.delete("/tanks/{hers}/stewards/{thandi.id}").status() == 204
    expect reports(thandi, hers, 1).status() == 404
    expect thandi.get("/me/tanks").int_at("items.size") == 0
  })
}

test "a tank has up to 20 stewards" with scenarios {
  with_server(() => {
    control = log_in("admin")
    tank = add_tank(control, add_neighborhood(control, "Hill"), "A")
    people = List.filled_by(21, number => join("steward{number}"))
    for person in people[..20] { scene.appoint(control, tank, person) }

    expect_refusal(control.put("/tanks/{tank}/stewards/{people[20].id}", ""), 409, "too_many")
    scene.appoint(control, tank, people[0])
  })
}

// Adds a tank that Thandi looks after, whose people use the usual 25 liters a day each.
fn her_tank(town: Town, people: Int, capacity: Int, level: Int) -> Text {
  tank = add_tank(town.control, town.hill, "Hers", people, capacity, daily_use: none, level: level)
  scene.appoint(town.control, tank, town.thandi)
  tank
}

test "the water below the tap counts as none" with scenarios {
  in_town(town => {
    tank = her_tank(town, people: 96, capacity: 5000, level: 0)
    added_at = town.control.get("/tanks/{tank}").text_at("dry_at")
    for level in [50, 50, 50, 50, 50, 50, 50, 100] {
      move_clock(24h)
      report = reports(town.thandi, tank, level)
      expect level_and_daily_use(report) == (0, 2400) and report.text_at("dry_at") == added_at
    }

    move_clock(24h)
    expect level_and_daily_use(reports(town.thandi, tank, 101)) == (101, 2400)
  })
}

test "the water below the tap counts as none in a confirmation too" with scenarios {
  in_town(town => {
    stop = town.plan_stop(100)
    _ = says(town.thandi, stop, "confirmation", 100, level: 100)
    expect town.tank_has("level") == 0
  })
}

test "a report within ten minutes replaces the last, whichever steward made it" with scenarios {
  in_town(town => {
    (tank, lindi) = (her_tank(town, people: 100, capacity: 5000, level: 5000), join("lindi"))
    scene.appoint(town.control, tank, lindi)
    move_clock(8h)
    _ = reports(town.thandi, tank, 410)

    // A scene's requests take time, so gauge.tests has the case of exactly ten minutes.
    (pause, daily_use) = each((1m, 2548), (10m - 1s, 2536), (11m, 5000))
    move_clock(pause)
    expect level_and_daily_use(reports(lindi, tank, 4100)) == (4100, daily_use)
  })
}

test "when two stewards report at once, just one report counts" with scenarios {
  in_town(town => {
    (tank, lindi) = (her_tank(town, people: 100, capacity: 5000, level: 5000), join("lindi"))
    scene.appoint(town.control, tank, lindi)
    move_clock(24h)
    readings = [(town.thandi, 500), (lindi, 3500)]
    _ = simulate(
      only: [],
      () => tasks.map_index(2, i => reports(readings[i].0, tank, readings[i].1)),
    )

    // A simulation's delays add a few seconds to the day.
    (level, daily_use) = level_and_daily_use(town.control.get("/tanks/{tank}"))
    expect (level, (daily_use + 5) / 10 * 10) is (500, 3500) | (3500, 2000)
  })
}

test "a confirmation's level replaces nothing, but can be replaced" with scenarios {
  in_town(town => {
    stop = town.plan_stop(3000)
    _ = says(town.sipho, stop, "delivery", 3000)

    // The first report doubles the daily use, and the confirmation's raises it again until it's
    // replaced.
    _ = reports(town.thandi, town.tank, 300)
    _ = says(town.thandi, stop, "confirmation", 3000, level: 200)
    expect town.tank_has("daily_use") > 4800
    expect level_and_daily_use(reports(town.thandi, town.tank, 3000)) == (3000, 4800)
  })
}

test "the first report after the control room sets a daily use leaves it alone" with scenarios {
  in_town(town => {
    tank = her_tank(town, people: 40, capacity: 10_000, level: 10_000)
    move_clock(96h)
    expect town.control.patch("/tanks/{tank}", `{"daily_use":5000}`).status() == 200
    move_clock(1h)
    expect level_and_daily_use(reports(town.thandi, tank, 5800)) == (5800, 5000)
    move_clock(24h)
    expect level_and_daily_use(reports(town.thandi, tank, 1800)) == (1800, 4500)
  })
}
