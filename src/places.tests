import server/scenarios { kill, start }
import ./scene { log_in, with_server }

test "a neighborhood's name is its own, even after a crash" with scenarios {
  with_server(() => {
    control = log_in("admin").client
    _ = scene.add_neighborhood(control, "Extension 9")
    kill()
    start([])
    expect control.post("/neighborhoods", `{"name":" extension 9"}`).status() == 409
    expect control.post("/neighborhoods", `{"name":" "}`).status() == 400
  })
}
