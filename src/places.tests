import server/scenarios { kill, start }
import ./scene { add_filling_point, add_truck, join, log_in, with_server }

test "a neighborhood's name is its own, even after a crash" with scenarios {
  with_server(() => {
    control = log_in("admin")
    _ = scene.add_neighborhood(control, "Extension 9")
    kill()
    start([])
    expect control.post("/neighborhoods", `{"name":" extension 9"}`).status() == 409
    expect control.post("/neighborhoods", `{"name":" "}`).status() == 400
  })
}

test "a filling point serves real neighborhoods, and only drivers are shown it" with scenarios {
  with_server(() => {
    (control, sipho) = (log_in("admin"), join("sipho"))
    hill = scene.add_neighborhood(control, "Hill")
    point = add_filling_point(control, "Reservoir", [hill, hill])
    expect control.get("/neighborhoods").text_at("items.0.id") == hill
    expect control.patch("/filling-points/{point}", `{"neighborhoods":["nowhere"]}`).status() == 400
    expect sipho.get("/filling-points").status() == 403

    _ = add_truck(control, "ND 1", sipho)
    expect sipho.get("/filling-points").json_at("items.0.neighborhoods") == json.encode([hill])
  })
}
