import server/scenarios
import ./scene {
  add_contractor, add_truck, assign, expect_refusal, in_town, join, log_in, Town, with_server,
}

test "a driver has one truck at a time" with scenarios {
  with_server(() => {
    (control, sipho) = (log_in("admin"), join("sipho"))
    expect sipho.get("/me/truck").status() == 404
    first = add_truck(control, "ND 1", sipho)
    expect sipho.get("/me/truck").text_at("id") == first

    spare = `{"name":"ND 2","size":"small","capacity":3000}`
    second = control.post("/trucks", spare).text_at("id")
    expect control.post("/trucks", spare).status() == 409
    expect control.patch("/trucks/{second}", `{"driver":"nobody"}`).status() == 400
    for_sipho = json.object().put("driver", sipho.id).finish()
    expect control.patch("/trucks/{second}", for_sipho).status() == 409

    expect control.patch("/trucks/{first}", `{"driver":null}`).status() == 200
    expect control.patch("/trucks/{second}", for_sipho).status() == 200
    expect sipho.get("/me/truck").int_at("capacity") == 3000
  })
}

test "a truck keeps its contractor until that's changed or cleared" with scenarios {
  in_town(town => {
    (control, path) = (town.control, "/trucks/{town.truck}")
    expect control.get("/trucks").json_at("items.0.contractor") == "null"
    unknown = `{"name":"ND 2","size":"small","capacity":3000,"contractor":"nobody"}`
    for refused in [control.post("/trucks", unknown), control.patch(path, unknown)] {
      expect_refusal(refused, 400, "no_contractor")
    }

    amanzi = add_contractor(control, "Amanzi", 8550)
    expect control.post("/trucks", unknown.replace("nobody", amanzi)).text_at("contractor")
      == amanzi
    assign(control, town.truck, amanzi)
    expect control.patch(path, `{"capacity":7000}`).text_at("contractor") == amanzi
    assign(control, town.truck, none)
  })
}

fn post_truck(
  town: Town,
  name: Str,
  driver: Text? = none,
  contractor: Text? = none,
) -> scenarios.Reply {
  truck = Settings { name, size: :medium, capacity: 5000, driver, contractor }
  town.control.post("/trucks", json.encode(truck))
}

test "a 2,001st truck is too many, whatever its name, but one can still be renamed" with scenarios {
  set_time_limit(5m)
  in_town(town => {
    for number in 2..=2000 { expect post_truck(town, "ND {number}").status() == 201 }
    for name in ["Spare", "ND 1", "a\nb"] {
      expect_refusal(post_truck(town, name), 409, "too_many")
    }

    expect town.control.patch("/trucks/{town.truck}", `{"name":"Spare"}`).status() == 200
  })
}

test "a truck is refused for an unreadable name, its driver, its contractor and then a taken name"
    with scenarios {
  in_town(town => {
    expect_refusal(post_truck(town, "a\nb", town.sipho.id, "nobody"), 400, "bad_request")
    expect_refusal(post_truck(town, "ND 1", town.sipho.id, "nobody"), 409, "has_truck")
    expect_refusal(post_truck(town, "ND 1", contractor: "nobody"), 400, "no_contractor")
    expect_refusal(post_truck(town, "ND 1"), 409, "taken")
  })
}
