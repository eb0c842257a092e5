// These tests run the real server on a simulated network, disk and clock.
import json
import server/access_test { Customer }
import server/request_search
import server/scenarios { TestClient, anonymous, as_user, kill, start }

fn with_server(scenario: fn()) { scenarios.run(main, scenario) }

fn sign_up(name: Str) -> TestClient {
  as_user(name).with_login(anonymous().post("/join", "name={name}&password={name}+password", :form))
}

fn named(name: Str) -> Text { json.object().put("name", name).finish() }

// Founds a workshop, and returns its path.
fn found_workshop(owner: TestClient) -> Text {
  "/workshops/{owner.post("/workshops", named("{owner.name}'s workshop")).text_at("id")}"
}

test "a workshop is founded once for each idempotency key, even across a crash" with scenarios {
  with_server(() => {
    ann = sign_up("ann").with_header("idempotency-key", "k")
    first = found_workshop(ann)
    kill()
    start([])
    expect found_workshop(ann) == first
  })
}

test "a workshop needs a name, and a founder who is signed in" with scenarios {
  with_server(() => {
    expect sign_up("ann").post("/workshops", named(" ")).status() == 400
    expect anonymous().post("/workshops", named("Solo")).status() == 401
  })
}

// Creates one workshop, for the tests below, which find each route by themselves.
fn set_up_customer(name: Str) -> Customer {
  owner = sign_up(name)
  _ = found_workshop(owner)
  Customer { people: [owner] }
}

test "each route keeps workshops apart" with scenarios {
  set_time_limit(5m)
  access_test.run(with_server, set_up_customer)
}

// This sends thousands of generated requests, and fails if one breaks a rule in state.stet, causes
// a panic or gets a 500.
test "no sequence of requests breaks a rule" (seed: request_search.Seed) with scenarios {
  request_search.run(with_server, seed, set_up_customer)
}
