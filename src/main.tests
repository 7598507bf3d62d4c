// These tests run the real server on a simulated network, disk and clock.
import server/scenarios { TestClient, anonymous, as_user }

fn with_server(scenario: fn()) {
  scenarios.run(main, settings: ["ADMIN_NAME=boss", "ADMIN_PASSWORD=boss password"], scenario)
}

fn admin() -> TestClient {
  as_user("boss").with_login(anonymous().post("/login", "name=boss&password=boss+password", :form))
}

data Person { id: Text, client: TestClient }

fn join(name: Str) -> Person {
  joined = anonymous().post("/join", "name={name}&password={name}+password", :form)
  Person { id: joined.text_at("id"), client: as_user(name).with_login(joined) }
}

// ## Roles

test "only the admin gives a role, and only to someone who has joined" with scenarios {
  with_server(() => {
    (boss, ann) = (admin(), join("ann"))
    role = `{"reviews_up_to":"deep"}`
    expect ann.client.put("/people/{ann.id}/role", role).status() == 403
    expect boss.put("/people/nobody/role", role).status() == 404
    for bad in [
      `{}`,
      `{"reviews_up_to":"x"}`,
      `{"team":"a b"}`,
      `{"team":"a","reviews_up_to":"deep"}`,
    ] {
      expect boss.put("/people/{ann.id}/role", bad).status() == 400
    }

    expect boss.put("/people/{ann.id}/role", role).status() == 204
  })
}
