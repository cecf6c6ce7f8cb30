import server/scenarios
import ./scene { add_contractor, expect_refusal, in_town }

test "a contractor has a name of its own, and a rate within the limits" with scenarios {
  in_town(town => {
    control = town.control
    (amanzi, bulk) = (add_contractor(control, "Amanzi", 1), add_contractor(control, "Bulk", 7000))
    expect_refusal(control.post("/contractors", `{"name":"AMANZI","rate":5}`), 409, "taken")
    expect_refusal(control.patch("/contractors/{bulk}", `{"name":"amanzi"}`), 409, "taken")
    for rate in ["0", "1000001", "85.5", "null"] {
      expect control.post("/contractors", `{"name":"New","rate":` + "{rate}}").status() == 400
      expect control.patch("/contractors/{bulk}", `{"rate":` + "{rate}}").status() == 400
    }

    expect control.patch("/contractors/nobody", `{"rate":5}`).status() == 404
    expect control.patch("/contractors/{amanzi}", `{"rate":1000000}`).text_at("name") == "Amanzi"
    first = control.get("/contractors?limit=1")
    expect first.int_at("items.size") == 1 and first.int_at("items.0.rate") == 1_000_000
    expect control.get("/contractors?from={first.text_at("next")}").text_at("items.0.id") == bulk
  })
}
