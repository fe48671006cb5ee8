// These tests run the real server on a simulated network, disk and clock.
import server/access_test { Customer }
import server/request_search
import server/scenarios { TestClient, anonymous, as_user, kill, start }

fn with_server(scene: fn()) { scenarios.run(main, scene) }

fn sign_in_at(path: Str, name: Str) -> TestClient {
  as_user(name).with_login(anonymous().post(path, "name={name}&password={name}+password", :form))
}

fn sign_up(name: Str) -> TestClient { sign_in_at("/join", name) }

test "a valley is opened once for each idempotency key, even across a crash" with scenarios {
  with_server(() => {
    hal = sign_up("hal").with_header("idempotency-key", "k")
    opened = hal.post("/valleys", `{"name":"Far"}`)
    expect opened.status() == 201 and opened.int_at("day") == 1 and opened.int_at("last_day") == 30

    kill()
    start([])
    expect hal.post("/valleys", `{"name":"Far"}`).text_at("id") == opened.text_at("id")
  })
}

test "a valley needs a name, and a season of 1 to 100 days" with scenarios {
  with_server(() => {
    hal = sign_up("hal")
    for body in [`{"name":""}`, `{"name":"Far","days":0}`, `{"name":"Far","days":101}`] {
      expect hal.post("/valleys", body).status() == 400
    }
  })
}

// To the next two tests, which find each route by themselves, a customer is one valley's people.
fn set_up_valley(name: Str) -> Customer {
  (host, spare) = (sign_up(name), sign_in_at("/login", name))
  _ = host.post("/valleys", `{"name":"NAME","days":3}`.replace("NAME", name))
  Customer { people: [host], leavers: [(spare, spare.new_request("POST", "/logout", ""))] }
}

test "each route keeps valleys apart" with scenarios {
  set_time_limit(5m)
  access_test.run(with_server, set_up_valley)
}

// This sends thousands of generated requests, and fails if one breaks a rule in state.stet, causes
// a panic or gets a 500.
test "no sequence of requests breaks a rule" (seed: request_search.Seed) with scenarios {
  request_search.run(with_server, seed, set_up_valley)
}
