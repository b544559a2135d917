// These tests run the real server on a simulated network, disk and clock.
import server/scenarios { TestClient, anonymous, as_user }

with scenarios

fn with_server(scene: fn()) { scenarios.run(main, scene) }

fn sign_up(name: Str) -> TestClient {
  as_user(name).with_login(anonymous().post("/join", "name={name}&password={name}+password", :form))
}

const tiny =
  `{"name":"Tiny","factors":{"capacity":{"4TB":1.50},"firmware":{"1.0":0.00}},"base_hours":2.00}`

test "a matrix is saved as it was sent" {
  with_server(() => {
    saved = sign_up("lena").post("/matrices", tiny)
    expect saved.status() == 201 and saved.int_at("revision") == 1
    expect saved.body.contains(tiny)
  })
}

test "a matrix with a repeated name, an empty factor or bad hours is refused" {
  with_server(() => {
    lena = sign_up("lena")
    for (good, bad) in [
      ("firmware", "capacity"),
      (`"4TB":1.50`, `"4TB":1,"4TB":2`),
      (`"4TB":1.50`, ""),
      ("1.50", "-1"),
      ("1.50", "1.505"),
    ] {
      expect lena.post("/matrices", tiny.replace(good, bad)).status() == 400
    }
  })
}
