import server/scenarios
import ./scene { in_town, join, log_in, says }

test "a driver's credit adds up what was confirmed, and outlasts their account" with scenarios {
  in_town(town => {
    for seen in [1000, 400] {
      stop = town.plan_stop(1000)
      _ = says(town.sipho, stop, "delivery", 1000)
      _ = says(town.thandi, stop, "confirmation", seen)
    }

    _ = says(town.sipho, town.plan_stop(1000), "delivery", 1000)
    expect town.sipho.get("/me").int_at("credited") == 1400

    path = "/people/{town.sipho.id}"
    expect town.control.patch(path, `{"is_disabled":true}`).int_at("credited") == 1400
    expect town.ask(town.sipho).status() == 401
    expect town.control.get("/people").body.contains(`"is_disabled":true,"credited":1400`)
    expect town.control.put("/tanks/{town.tank}/stewards/{town.sipho.id}", "").status() == 400
    _ = town.control.patch(path, `{"is_disabled":false}`)
    expect town.ask(log_in("sipho")).status() == 201
  })
}

test "the control room takes people on, and only the admin dismisses them" with scenarios {
  in_town(town => {
    (nomsa, piet) = (join("nomsa"), join("piet"))
    expect nomsa.patch("/people/{nomsa.id}", `{"is_control":true}`).status() == 403
    expect town.control.patch("/people/{nomsa.id}", `{"is_control":true}`).status() == 200
    expect nomsa.patch("/people/{piet.id}", `{"is_control":true}`).status() == 200
    expect nomsa.patch("/people/{piet.id}", `{"is_control":false}`).status() == 403
    expect piet.get("/boards/running-dry").status() == 200

    expect town.control.patch("/people/{piet.id}", `{"is_control":false}`).status() == 200
    expect piet.get("/boards/running-dry").status() == 403
    expect town.control.patch("/people/nobody", "\{}").status() == 404
  })
}
