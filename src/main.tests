// Tests of the server as a whole. Each feature's own scenes are beside its routes.
import json
import server/access_test { Customer }
import server/request_search
import server/scenarios { anonymous }
import server/two_worlds
import ./scene {
  add_contractor, add_filling_point, add_neighborhood, add_tank, add_to_control, add_truck, appoint,
  ask, assign, created, join, log_in, says, with_server,
}

// The next two tests find every route by themselves, and start from what this sets up.
fn set_up_customer(name: Str) -> Customer {
  control = log_in("admin")
  passwords =
    json.object().put("password", "{name}-new password").put("new_password", "{name} secret")
  newcomer = join("{name}-new")
  expect newcomer.post("/password", passwords.finish()).status() == 200
  changes = `{"is_control":false,"is_disabled":true}`
  expect control.patch("/people/{newcomer.id}", changes).status() == 200

  (steward, driver, spare) = (join("{name}-steward"), join("{name}-driver"), join("{name}-spare"))
  hill = add_neighborhood(control, "{name} hill")
  dam = add_filling_point(control, "{name} dam", [hill])
  tank = add_tank(control, hill, "{name} tank")
  clinic = add_tank(control, hill, "{name} clinic", people: 40, reserve: 1000)
  for person in [steward, spare] { appoint(control, tank, person) }
  appoint(control, clinic, driver)
  contractor = add_contractor(control, "{name} tankers", 8550)
  assign(control, add_truck(control, "{name} truck", driver), contractor)

  round = ask(driver, dam, load: 2000)
  (at_clinic, at_tank) = (round.text_at("stops.0.id"), round.text_at("stops.1.id"))
  for stop in [at_clinic, at_tank] { expect says(driver, stop, "delivery", 100).status() == 200 }
  expect says(steward, at_tank, "confirmation", 50).status() == 200
  expect says(control, at_tank, "ruling", 70).status() == 200

  statement = control.post("/contractors/{contractor}/statements", `{"through":"2027-03-01"}`)
  clerk = join("{name}-clerk")
  add_to_control(control, clerk)
  payment = "/statements/{statement.text_at("id")}/payment"
  expect clerk.post(payment, `{"reference":"EFT 1"}`).status() == 200

  backdated = `{"rate":9000,"since":"2027-03-01"}`
  expect control.patch("/contractors/{contractor}", backdated).status() == 200

  // This dispute is left open, for the search to settle.
  second = ask(driver, dam, load: 2000)
  again = second.text_at("stops.1.id")
  expect says(driver, second.text_at("stops.0.id"), "delivery", 100).status() == 200
  expect says(driver, again, "delivery", 100).status() == 200
  expect says(steward, again, "confirmation", 50).status() == 200
  expect ask(driver, dam, load: 2000).status() == 201

  // And this statement is left for it to pay or void, with one that's void before it.
  statements = "/contractors/{contractor}/statements"
  expect control.post("/statements/{created(control.post(statements, ""))}/void", "").status()
    == 200
  expect control.post(statements, "").status() == 201
  Customer {
    people: [driver.client, steward.client],
    staff: [control.client, clerk.client],
    staff_only: [
      "/neighborhoods",
      "/tanks",
      "PATCH /tanks/:id",
      "/tanks/:id/stewards/*",
      "/trucks/*",
      "/contractors/*",
      "/statements/*",
      "GET /rounds",
      "GET /stops",
      "/stops/:id/ruling",
      "/rounds/:id/call-off",
      "/boards/*",
      "/people/*",
      "POST PATCH /filling-points/*",
    ],
    leavers: [
      (spare.client, control.client.new_request("DELETE", "/tanks/{tank}/stewards/{spare.id}", "")),
    ],
  }
}

test "each route refuses those who have no part in it" with scenarios {
  set_time_limit(5m)

  // Any driver may load at any filling point.
  access_test.run(with_server, set_up_customer, [:shared_reply("GET /filling-points")])
}

test "no sequence of requests breaks a rule" (seed: request_search.Seed) with scenarios {
  set_time_limit(5m)
  request_search.run(with_server, seed, set_up_customer)
}

test "a dispute, and the credit that hangs on it, are hidden from those who have no part in it"
    with scenarios {
  set_time_limit(5m)
  two_worlds.run(
    with_server,
    worlds => {
      control = log_in("admin")
      (sipho, thandi, zodwa, lindi) = (join("sipho"), join("thandi"), join("zodwa"), join("lindi"))
      (hill, vlei) = (add_neighborhood(control, "Hill"), add_neighborhood(control, "Vlei"))
      dam = add_filling_point(control, "Dam", [hill])
      appoint(control, add_tank(control, hill, "Corner"), thandi)
      appoint(control, add_tank(control, vlei, "Flats"), lindi)
      _ = add_truck(control, "ND 1", sipho)
      _ = add_truck(control, "ND 2", zodwa)
      stop = ask(sipho, dam, load: 3000).text_at("stops.0.id")
      expect says(sipho, stop, "delivery", 3000).status() == 200

      _ = worlds.secretly_either(
        owner: sipho.client,
        outsiders: [zodwa.client, lindi.client, join("stranger").client, anonymous()],
        () => says(thandi, stop, "confirmation", 3000, note: "All there"),
        () => says(thandi, stop, "confirmation", 1000, note: "He sold some"),
      )

      // The next driver is meant to be told how much the tank has room for.
    },
    except: ["POST /rounds"],
  )
}

test "a contractor's rate, and the money that hangs on it, are hidden outside the control room"
    with scenarios {
  set_time_limit(5m)
  two_worlds.run(with_server, worlds => {
    (control, sipho, thandi) = (log_in("admin"), join("sipho"), join("thandi"))
    hill = add_neighborhood(control, "Hill")
    dam = add_filling_point(control, "Dam", [hill])
    appoint(control, add_tank(control, hill, "Corner"), thandi)
    amanzi = add_contractor(control, "Amanzi", 8550)
    assign(control, add_truck(control, "ND 1", sipho), amanzi)
    scene.agree(sipho, thandi, ask(sipho, dam, load: 1000).text_at("stops.0.id"), 1000)

    _ = worlds.secretly_either(
      owner: control.client,
      outsiders: [sipho.client, thandi.client, anonymous()],
      () => control.patch("/contractors/{amanzi}", `{"rate":7000}`),
      () => control.patch("/contractors/{amanzi}", `{"rate":9000,"since":"2027-03-01"}`),
    )
    stop = ask(sipho, dam, load: 3000).text_at("stops.0.id")
    scene.agree(sipho, thandi, stop, 3000)
    for outsider in [sipho, thandi] { expect says(outsider, stop, "ruling", 3000).status() == 403 }
    expect control.post("/contractors/{amanzi}/statements", "").status() == 201
  })
}
