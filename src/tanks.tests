import server/scenarios { move_clock }
import ./scene {
  add_neighborhood, add_tank, created, drops, expect_refusal, in_town, log_in, reports, says, Town,
  with_server,
}

test "a new tank is empty, and is taken to use 25 liters a person each day" with scenarios {
  with_server(() => {
    control = log_in("admin")
    hill = add_neighborhood(control, "Hill")
    body = json.object()
      .put("name", "A")
      .put("neighborhood", hill)
      .put("capacity", 5000)
      .put("people", 80)
      .finish()
    tank = control.post("/tanks", body)
    expect tank.int_at("daily_use") == 2000 and tank.int_at("level") == 0
    expect control.post("/tanks", body).status() == 409
    expect control.post("/tanks", body.replace(hill, "nowhere")).status() == 400
    for wrong in [
      `"level":5001`,
      `"reserve":1`,
      `"kind":"clinic"`,
      `"kind":"clinic","reserve":5001`,
    ] {
      expect control.post("/tanks", body.replace(`"A"`, `"B",` + wrong)).status() == 400
    }
  })
}

test "a change to a tank counts from when it's made" with scenarios {
  with_server(() => {
    control = log_in("admin")
    id = add_tank(control, add_neighborhood(control, "Hill"), "A", level: 5000, reserve: 2000)
    move_clock(10h)
    expect control.patch("/tanks/{id}", `{"daily_use":4800}`).int_at("level") == 4000
    move_clock(5h)
    expect control.get("/tanks").int_at("items.0.level") == 3000
    expect control.patch("/tanks/{id}", `{"capacity":1999}`).status() == 400
    expect control.patch("/tanks/{id}", `{"capacity":2500}`).int_at("level") == 2500
  })
}

test "a reserve can't be over nine tenths of a tank, whichever is being set" with scenarios {
  with_server(() => {
    control = log_in("admin")
    hill = add_neighborhood(control, "Hill")
    clinic = json.object()
      .put("name", "A")
      .put("neighborhood", hill)
      .put("kind", "clinic")
      .put("people", 100)
      .put("capacity", 5000)
    expect_refusal(control.post("/tanks", clinic.put("reserve", 4501).finish()), 400, "bad_reserve")

    path = "/tanks/{created(control.post("/tanks", clinic.put("reserve", 4500).finish()))}"
    for change in [`{"capacity":4999}`, `{"reserve":4501}`, `{"capacity":4999,"reserve":4500}`] {
      expect_refusal(control.patch(path, change), 400, "bad_reserve")
    }

    expect control.patch(path, `{"capacity":4999,"reserve":4499}`).status() == 200
  })
}

test "a clinic's capacity and reserve can be lowered together" with scenarios {
  with_server(() => {
    control = log_in("admin")
    id = add_tank(control, add_neighborhood(control, "Hill"), "A", reserve: 2000)
    expect control.patch("/tanks/{id}", `{"capacity":1000,"reserve":500}`).status() == 200
  })
}

fn post_tank(town: Town, name: Str, neighborhood: Str) -> scenarios.Reply {
  tank = json.object().put("name", name).put("neighborhood", neighborhood)
  town.control.post("/tanks", tank.put("capacity", 5000).put("people", 100).finish())
}

test "a tank's name is taken only in its own neighborhood" with scenarios {
  in_town(town => {
    expect_refusal(post_tank(town, "corner", town.hill), 409, "taken")
    expect post_tank(town, "corner", add_neighborhood(town.control, "Vlei")).status() == 201
  })
}

test "a tank is refused for an unknown neighborhood before an unreadable name" with scenarios {
  in_town(town => expect_refusal(post_tank(town, "a\nb", "nowhere"), 400, "no_neighborhood"))
}

// README.md warns of these two.
test "correcting a capacity that was too small doesn't bring its water back" with scenarios {
  in_town(town => {
    _ = reports(town.thandi, town.tank, 5000)
    for typed in [`{"capacity":500}`, `{"capacity":5000}`] {
      expect town.control.patch("/tanks/{town.tank}", typed).int_at("level") == 500
    }
  })
}

test "correcting a daily use that was too low doesn't give a dry tank its turn back"
    with scenarios {
  in_town(town => {
    move_clock(72h)
    _ = add_tank(town.control, town.hill, "Flats")
    _ = says(town.sipho, town.plan_stop(100), "delivery", 100)
    (first_typed, next_drop) =
      each((`{"daily_use":2400}`, "Corner 100"), (`{"daily_use":240}`, "Flats 100"))
    for typed in [first_typed, `{"daily_use":2400}`] {
      expect town.control.patch("/tanks/{town.tank}", typed).status() == 200
    }

    expect drops(town.ask(town.sipho, load: 100)) == next_drop
  })
}
