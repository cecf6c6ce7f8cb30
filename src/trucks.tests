import server/scenarios
import ./scene { add_truck, join, log_in, with_server }

test "a driver has one truck at a time" with scenarios {
  with_server(() => {
    (control, sipho) = (log_in("admin").client, join("sipho"))
    expect sipho.client.get("/me/truck").status() == 404
    first = add_truck(control, "ND 1", sipho)
    expect sipho.client.get("/me/truck").text_at("id") == first

    spare = `{"name":"ND 2","size":"small","capacity":3000}`
    second = control.post("/trucks", spare).text_at("id")
    expect control.post("/trucks", spare).status() == 409
    expect control.patch("/trucks/{second}", `{"driver":"nobody"}`).status() == 400
    for_sipho = json.object().put("driver", sipho.id).finish()
    expect control.patch("/trucks/{second}", for_sipho).status() == 409

    expect control.patch("/trucks/{first}", `{"driver":null}`).status() == 200
    expect control.patch("/trucks/{second}", for_sipho).status() == 200
    expect sipho.client.get("/me/truck").int_at("capacity") == 3000
  })
}
