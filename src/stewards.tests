import server/scenarios { move_clock }
import ./scene { add_neighborhood, add_tank, join, log_in, with_server }

test "a steward's report sets the level and corrects the rate of use" with scenarios {
  with_server(() => {
    (control, thandi) = (log_in("admin").client, join("thandi"))
    tank = add_tank(control, add_neighborhood(control, "Hill"), "A", `"people":100,"level":5000`)
    scene.appoint(control, tank, thandi)
    move_clock(24h)
    expect thandi.client.get("/tanks/{tank}").int_at("level") == 2600

    report = thandi.client.post("/tanks/{tank}/level", `{"level":1400}`)
    expect report.int_at("level") == 1400 and report.int_at("daily_use") == 3000
    expect thandi.client.get("/me/tanks").int_at("items.0.level") == 1400
    for level in ["5001", "-1"] {
      expect thandi.client.post("/tanks/{tank}/level", `{"level":` + level + "}").status() == 400
    }
  })
}

test "only a tank's own stewards speak for it, until they're dismissed" with scenarios {
  with_server(() => {
    (control, thandi) = (log_in("admin").client, join("thandi"))
    hill = add_neighborhood(control, "Hill")
    (hers, other) = (add_tank(control, hill, "A"), add_tank(control, hill, "B"))
    scene.appoint(control, hers, thandi)
    expect control.get("/tanks/{hers}/stewards").text_at("items.0.person") == thandi.id
    expect control.put("/tanks/{hers}/stewards/nobody", "").status() == 400
    expect control.post("/tanks/{hers}/level", `{"level":1}`).status() == 404
    expect thandi.client.post("/tanks/{other}/level", `{"level":1}`).status() == 404
    expect thandi.client.get("/tanks/{other}").status() == 404

    expect control.delete("/tanks/{hers}/stewards/{thandi.id}").status() == 204
    expect thandi.client.post("/tanks/{hers}/level", `{"level":1}`).status() == 404
    expect thandi.client.get("/me/tanks").int_at("items.size") == 0
  })
}

test "a tank has up to 20 stewards" with scenarios {
  with_server(() => {
    control = log_in("admin").client
    tank = add_tank(control, add_neighborhood(control, "Hill"), "A")
    people = List.filled_by(21, number => join("steward{number}"))
    for person in people[..20] { scene.appoint(control, tank, person) }

    expect control.put("/tanks/{tank}/stewards/{people[20].id}", "").contains("too_many")
    scene.appoint(control, tank, people[0])
  })
}
