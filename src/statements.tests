import server/scenarios { move_clock, Reply }
import ./scene { add_contractor, agree, assign, in_town, says, Town }

// Passes `scene` a town with room for many loads, and the contractor that its truck is hired from.
fn with_contractor(scene: fn(Town, Text)) {
  in_town(town => {
    expect town.control.patch("/tanks/{town.tank}", `{"capacity":1000000}`).status() == 200
    contractor = add_contractor(town.control, "A", 8550)
    assign(town.control, town.truck, contractor)
    scene(town, contractor)
  })
}

// Plans a stop for 5,000 liters, at which both sides give this figure.
fn Town.agreed_stop(self, liters: Int) -> Text {
  stop = @plan_stop(5000)
  agree(@sipho, @thandi, stop, liters)
  stop
}

// Liters, cents and lines.
fn totals(reply: Reply) -> (Int, Int, Int) {
  (reply.int_at("liters"), reply.int_at("cents"), reply.int_at("line_count"))
}

fn Town.unbilled(self, contractor: Str, through: Str = "") -> Reply {
  @control.get("/contractors/{contractor}/unbilled?through={through}")
}

fn is_refused(reply: Reply, status: Int, code: Str) -> Bool {
  reply.status() == status and reply.contains("\"{code}\"")
}

test "what's unbilled or held is counted up to a day" with scenarios {
  with_contractor((town, a) => {
    _ = town.agreed_stop(5000)
    _ = says(town.sipho, town.plan_stop(5000), "delivery", 700)
    move_clock(24h)
    disputed = town.plan_stop(5000)
    _ = says(town.sipho, disputed, "delivery", 5000)
    _ = says(town.thandi, disputed, "confirmation", 3333)

    for (through, expected, held) in [
      ("2027-02-28", (0, 0, 0), 0),
      ("2027-03-01", (5000, 42_750, 1), 700),
      ("2027-03-02", (8333, 71_247, 2), 2367),
      ("", (8333, 71_247, 2), 2367),
    ] {
      shown = town.unbilled(a, through)
      expect totals(shown) == expected and shown.int_at("held") == held
    }

    other = town.unbilled(add_contractor(town.control, "B", 7000))
    expect totals(other) == (0, 0, 0) and other.int_at("held") == 0
    expect is_refused(town.unbilled(a, "2027-03-03"), 400, "bad_days")
    expect town.unbilled(a, "2027-02-30").status() == 400
    expect town.unbilled("nobody").status() == 404
  })
}
