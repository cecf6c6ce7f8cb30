// Writes that are sent again under their idempotency key, days after their reply was lost.
import json
import server/scenarios { Call, kill, move_clock, Reply, start, StoredRow }
import ./scene {
  add_contractor, agree, assign, created, drops, expect_refusal, in_town, join, Person, reports,
  says, Town, with_key,
}

test "a report that's retried days later doesn't refill its tank" with scenarios {
  in_town(town => {
    agree(town.sipho, town.thandi, town.plan_stop(5000), 5000)
    phone = with_key(town.thandi, "k1")
    first = reports(phone, town.tank, 5000)

    move_clock(49h)
    kill()
    start([])
    expect reports(phone, town.tank, 5000).body == first.body
    expect town.water() == (100, 2400)
    expect drops(town.ask(town.sipho)) == "Corner 4900"

    move_clock(167h - 49h)
    expect reports(phone, town.tank, 5000).body == first.body
    expect town.water() == (0, 2400)
  })
}

test "a mistyped rate that's retried a day later doesn't undo its correction" with scenarios {
  in_town(town => {
    a = add_contractor(town.control, "A", 8550)
    assign(town.control, town.truck, a)
    agree(town.sipho, town.thandi, town.plan_stop(5000), 5000)
    (keyed, path) = (with_key(town.control, "k1"), "/contractors/{a}")
    slip = `{"rate":855,"since":"2027-03-01"}`
    first = keyed.patch(path, slip)
    expect first.int_at("rate") == 855
    expect town.control.patch(path, `{"rate":8550,"since":"2027-03-01"}`).status() == 200

    move_clock(25h)
    expect keyed.patch(path, slip).body == first.body
    expect town.control.get("/contractors").int_at("items.0.rate") == 8550
    expect town.control.get("{path}/unbilled").int_at("cents") == 42_750
  })
}

test "a refused request for work that's retried later holds no room in a tank" with scenarios {
  in_town(town => {
    _ = reports(town.thandi, town.tank, 5000)
    phone = with_key(town.sipho, "k1")
    expect_refusal(town.ask(phone), 409, "no_work")

    move_clock(12h)
    expect_refusal(town.ask(phone), 409, "no_work")
    expect town.tank_has("on_the_way") == 0
    expect drops(town.ask(with_key(town.sipho, "k2"))) == "Corner 1200"
  })
}

test "a key that was refused can be used for another request, but one that was done can't"
    with scenarios {
  in_town(town => {
    (phone, stop) = (with_key(town.thandi, "k1"), town.plan_stop(5000))
    move_clock(14h)
    expect_refusal(says(phone, stop, "confirmation", 5000, level: 5000), 409, "stale_level")
    expect says(phone, stop, "confirmation", 5000).status() == 200
    expect town.credit() == 5000 and town.water() == (4800, 2400)
    expect_refusal(says(phone, stop, "confirmation", 4000), 409, "key_reused")
  })
}

test "a dismissed steward's retry is neither shown nor done again" with scenarios {
  in_town(town => {
    phone = with_key(town.thandi, "k1")
    expect reports(phone, town.tank, 3000).status() == 200
    expect town.control.delete("/tanks/{town.tank}/stewards/{town.thandi.id}").status() == 204
    move_clock(1h)
    expect_refusal(reports(phone, town.tank, 3000), 409, "already_done")
    expect_refusal(reports(with_key(town.thandi, "k2"), town.tank, 3000), 404, "not_found")
    expect town.water() == (2900, 2400)
  })
}

// ## Every route

// Each write that has been sent under a key of its own, with its route and its first reply.
data Outbox { sent: List<(Text, Call, Reply)> = [] }

fn Outbox.send(edit self, by: Person, route: Str, ids: [Text], body: Str = "") -> Reply {
  [method, pattern] = route.words().list() else panic("a route is a method and a path")
  path = pattern.replace(":id", ids.first() else "").replace(":person", ids.last() else "")
  call = with_key(by, "k{@sent.size}").client.new_request(method, path, body)
  reply = call.send()
  @sent.push((route, call, reply))
  reply
}

fn Outbox.done(edit self, by: Person, route: Str, ids: [Text], body: Str = "") -> Reply {
  reply = @send(by, route, ids, body)
  expect reply.status() is 200 | 201 | 204
  reply
}

fn Outbox.add(edit self, by: Person, route: Str, ids: [Text], body: Str = "") -> Text {
  created(@send(by, route, ids, body))
}

// Uses each route that writes. Two requests are refused, and would be taken if they were run again.
fn use_every_route(town: Town) -> Outbox {
  (admin, clerk, sipho, thandi) = (town.control, join("nomsa"), town.sipho, town.thandi)
  var outbox = Outbox {}
  _ = outbox.done(admin, "PATCH /people/:id", [clerk.id], `{"is_control":true}`)
  vlei = outbox.add(admin, "POST /neighborhoods", [], `{"name":"Vlei"}`)
  point = json.object().put("name", "Well").put("neighborhoods", [vlei]).finish()
  well = outbox.add(admin, "POST /filling-points", [], point)
  _ = outbox.done(admin, "PATCH /filling-points/:id", [well], `{"is_open":false}`)
  flats = json.object().put("name", "Flats").put("neighborhood", vlei).put("capacity", 900)
  tank = outbox.add(admin, "POST /tanks", [], flats.put("people", 9).finish())
  _ = outbox.done(admin, "PATCH /tanks/:id", [tank], `{"daily_use":500}`)
  lindi = join("lindi")
  _ = outbox.done(admin, "PUT /tanks/:id/stewards/:person", [tank, lindi.id])
  _ = outbox.done(admin, "DELETE /tanks/:id/stewards/:person", [tank, lindi.id])

  _ = outbox.add(admin, "POST /trucks", [], `{"name":"ND 2","size":"small","capacity":3000}`)
  a = outbox.add(admin, "POST /contractors", [], `{"name":"A","rate":8550}`)
  hired = json.object().put("contractor", a).finish()
  _ = outbox.done(admin, "PATCH /trucks/:id", [town.truck], hired)

  work = json.object().put("filling_point", town.dam).finish()
  round = outbox.done(sipho, "POST /rounds", [], work)
  stop = round.text_at("stops.0.id")
  expect_refusal(outbox.send(sipho, "POST /rounds", [], work), 409, "round_open")
  _ = outbox.done(admin, "POST /rounds/:id/call-off", [round.text_at("id")])
  _ = outbox.done(sipho, "POST /stops/:id/delivery", [stop], `{"liters":5000}`)
  _ = outbox.done(thandi, "POST /stops/:id/confirmation", [stop], `{"liters":4000,"level":4000}`)
  _ = outbox.done(thandi, "POST /tanks/:id/level", [town.tank], `{"level":3900}`)

  slip = outbox.add(admin, "POST /contractors/:id/statements", [a])
  _ = outbox.done(admin, "POST /statements/:id/void", [slip])
  statement = outbox.add(admin, "POST /contractors/:id/statements", [a])
  _ = outbox.done(clerk, "POST /statements/:id/payment", [statement], `{"reference":"EFT 1"}`)
  expect_refusal(
    outbox.send(admin, "POST /contractors/:id/statements", [a]),
    409,
    "nothing_to_bill",
  )
  _ = outbox.done(admin, "POST /stops/:id/ruling", [stop], `{"liters":4500}`)
  _ = outbox.done(admin, "PATCH /contractors/:id", [a], `{"rate":9000,"since":"2027-03-01"}`)
  outbox
}

test "the retried writes cover every route but those for logging in" with scenarios {
  in_town(town => {
    tried = use_every_route(town).sent.map(it => it.0)
    writes = scenarios.served_routes().filter(it => it.0 != "GET").map(it => "{it.0} {it.1}")
    expect writes.filter(route => not tried.has(route)).sorted()
      == ["POST /join", "POST /login", "POST /logout", "POST /password"]
  })
}

// The library's own tables have the sessions, which note when they were last used.
fn own_rows() -> List<StoredRow> {
  scenarios.stored_rows().filter(row => not row.table.starts_with("kit_"))
}

fn retry_everything(later: Duration, restarts: Bool) {
  in_town(town => {
    outbox = use_every_route(town)
    rows = own_rows()
    move_clock(later)
    if restarts {
      kill()
      start([])
    }

    for (route, call, first) in outbox.sent {
      again = call.send()
      expect (route, again.status(), again.body) == (route, first.status(), first.body)
    }

    expect own_rows() == rows
  })
}

type Hours = Int where 0 <= it <= 168

test "any write that's retried within a week gets its first reply, and changes nothing" (
  hours: Hours,
  restarts: Bool,
) with scenarios {
  set_time_limit(5m)
  retry_everything(hours * 1h, restarts)
}

test "so does one that's retried after a whole week" with scenarios {
  retry_everything(168h, restarts: each(false, true))
}
