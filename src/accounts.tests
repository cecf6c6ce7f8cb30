import server/scenarios { anonymous, kill, start }
import ./scene { in_town }

test "a new password ends the old one's sessions" with scenarios {
  in_town(town => {
    passwords = `{"password":"sipho password","new_password":"quite another one"}`
    expect town.thandi.post("/password", passwords).status() == 403
    expect town.sipho.post("/password", passwords).status() == 200
    expect town.sipho.get("/me").status() == 401
    expect anonymous().post("/login", `{"name":"sipho","password":"quite another one"}`).status()
      == 200
  })
}

test "logging out ends just that session, even after a restart" with scenarios {
  in_town(town => {
    second_phone = scene.log_in("thandi")
    expect town.thandi.post("/logout", "").status() == 204
    kill()
    start([])
    expect town.thandi.get("/me").status() == 401
    expect second_phone.get("/me").status() == 200
  })
}
