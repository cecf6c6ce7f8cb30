import server/scenarios { kill, start }
import ./scene {
  add_filling_point, add_truck, expect_refusal, in_town, join, log_in, Town, with_server,
}

test "a neighborhood's name is its own, even after a crash" with scenarios {
  with_server(() => {
    control = log_in("admin")
    _ = scene.add_neighborhood(control, "Extension 9")
    kill()
    start([])
    expect control.post("/neighborhoods", `{"name":" extension 9"}`).status() == 409
    expect control.post("/neighborhoods", `{"name":" "}`).status() == 400
  })
}

test "a filling point serves real neighborhoods, and only drivers are shown it" with scenarios {
  with_server(() => {
    (control, sipho) = (log_in("admin"), join("sipho"))
    hill = scene.add_neighborhood(control, "Hill")
    point = add_filling_point(control, "Reservoir", [hill, hill])
    expect control.get("/neighborhoods").text_at("items.0.id") == hill
    expect control.patch("/filling-points/{point}", `{"neighborhoods":["nowhere"]}`).status() == 400
    expect sipho.get("/filling-points").status() == 403

    _ = add_truck(control, "ND 1", sipho)
    expect sipho.get("/filling-points").json_at("items.0.neighborhoods") == json.encode([hill])
  })
}

fn post_point(town: Town, name: Str, neighborhood: Str) -> scenarios.Reply {
  point = json.object().put("name", name).put("neighborhoods", [neighborhood])
  town.control.post("/filling-points", point.finish())
}

test "a 201st filling point is too many, whatever its name, but one can still be renamed"
    with scenarios {
  in_town(town => {
    for number in 2..=200 {
      _ = add_filling_point(town.control, "Point {number}", [town.hill])
    }

    for name in ["Well", "Dam", "a\nb"] {
      expect_refusal(post_point(town, name, town.hill), 409, "too_many")
    }

    expect town.control.patch("/filling-points/{town.dam}", `{"name":"Weir"}`).status() == 200
  })
}

test "a filling point's name is taken in any case, except from itself" with scenarios {
  in_town(town => {
    expect_refusal(post_point(town, "DAM", town.hill), 409, "taken")
    renamed = town.control.patch("/filling-points/{town.dam}", `{"name":"DAM"}`)
    expect renamed.text_at("name") == "DAM"
  })
}

test "a filling point is refused for an unreadable name, then a neighborhood, then a taken name"
    with scenarios {
  in_town(town => {
    refused = post_point(town, "a\nb", "nowhere")
    expect_refusal(refused, 400, "bad_request")
    expect refused.text_at("field") == "name"
    expect_refusal(post_point(town, "Dam", "nowhere"), 400, "no_neighborhood")
  })
}
