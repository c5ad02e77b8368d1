// These tests run the real server on a simulated network, disk and clock.
import server/access_test { Customer }
import server/request_search
import server/scenarios { TestClient, anonymous, as_user, day, kill, start, stored_rows, wait }
import ./samples { flat_json }

fn with_server(scenario: fn()) { scenarios.run(main, scenario) }

fn sign_up(name: Str) -> TestClient {
  as_user(name).with_login(anonymous().post("/join", "name={name}&password={name}+password", :form))
}

fn log_in(name: Str) -> TestClient {
  as_user(name)
    .with_login(anonymous().post("/login", "name={name}&password={name}+password", :form))
}

// Lists the sample household, and returns its path.
fn host_flat(host: TestClient) -> Text {
  "/households/{host.post("/households", flat_json).text_at("id")}"
}

test "a household is saved once for each idempotency key, and survives a crash" with scenarios {
  with_server(() => {
    ann = sign_up("ann").with_header("idempotency-key", "k")
    expect host_flat(ann) == host_flat(ann)
    kill()
    start([])
    expect stored_rows("listings").size == 1
  })
}

test "a household that can't be played is refused, with the field at fault" with scenarios {
  with_server(() => {
    reply = sign_up("ann").post("/households", flat_json.replace(`"capacity": 20`, `"capacity": 7`))
    expect reply.status() == 400 and reply.text_at("field") == "battery"
    expect anonymous().post("/households", flat_json).status() == 401
  })
}

// Creates one member, with a working request for each route that the next tests can't guess.
fn set_up_customer(name: Str) -> Customer {
  (owner, spare) = (sign_up(name), log_in(name))
  _ = host_flat(owner)
  Customer { people: [owner], leavers: [(spare, spare.new_request("POST", "/logout", ""))] }
}

test "each route keeps members apart" with scenarios {
  set_time_limit(5m)
  access_test.run(with_server, set_up_customer)
}

// This sends thousands of generated requests, and fails if one breaks a rule in state.stet, causes
// a panic or gets a 500.
test "no sequence of requests breaks a rule" (seed: request_search.Seed) with scenarios {
  request_search.run(with_server, seed, set_up_customer)
}

test "an old session needs the password to delete the account" with scenarios {
  with_server(() => {
    ann = sign_up("ann")
    wait(day)
    expect ann.delete("/me").status() == 403
    expect ann.call("DELETE", "/me", `{"password":"ann password"}`).status() == 204
  })
}
