// These tests run the real server on a simulated network, disk and clock.
import server/access_test { Customer }
import server/request_search
import server/scenarios {
  Reply, TestClient, move_clock, anonymous, as_user, day, kill, start, stored_rows, wait,
}
import server/two_worlds
import ./samples { careful_json, flat_json, frugal_json }

fn with_server(scenario: fn()) { scenarios.run(main, scenario) }

fn sign_up(name: Str) -> TestClient {
  as_user(name).with_login(anonymous().post("/join", "name={name}&password={name}+password", :form))
}

fn log_in(name: Str) -> TestClient {
  as_user(name)
    .with_login(anonymous().post("/login", "name={name}&password={name}+password", :form))
}

// Lists the sample household, and returns its path.
fn host_flat(host: TestClient) -> Text {
  "/households/{host.post("/households", flat_json).text_at("id")}"
}

test "a household is saved once for each idempotency key, and survives a crash" with scenarios {
  with_server(() => {
    ann = sign_up("ann").with_header("idempotency-key", "k")
    flat = host_flat(ann)
    expect host_flat(ann) == flat
    kill()
    start([])
    expect ann.get("/households").int_at("households.size") == 1
    expect ann.get(flat).text_at("household.appliances.1.name") == "pump"
  })
}

test "a household that can't be played is refused, with the field at fault" with scenarios {
  with_server(() => {
    reply = sign_up("ann").post("/households", flat_json.replace(`"capacity": 20`, `"capacity": 7`))
    expect reply.status() == 400 and reply.text_at("field") == "battery"
    expect anonymous().post("/households", flat_json).status() == 401
  })
}

test "only its host can retire a household, which then leaves the list" with scenarios {
  with_server(() => {
    (ann, bo) = (sign_up("ann"), sign_up("bo"))
    flat = host_flat(ann)
    expect bo.delete(flat).status() == 403
    expect bo.get("/households").int_at("households.size") == 1
    expect ann.delete(flat).status() == 204
    expect bo.get("/households").int_at("households.size") == 0
    expect bo.get(flat).json_at("is_retired") == "true"
  })
}

test "households come in pages" with scenarios {
  with_server(() => {
    ann = sign_up("ann")
    for _ in 0..3 { _ = host_flat(ann) }
    first = ann.get("/households?limit=2")
    expect first.int_at("households.size") == 2
    expect ann.get("/households?limit=2&from={first.text_at("next")}").int_at("households.size")
      == 1
  })
}

fn trial_json(seed: Int, priorities: Str) -> Text {
  "\{\"seed\": {seed}, \"priorities\": {priorities}}"
}

test "a practice day shows fuel and missed chores beside the hindsight plan" with scenarios {
  with_server(() => {
    flat = host_flat(sign_up("ann"))
    reply = sign_up("bo").post("{flat}/practice", trial_json(1, careful_json))
    expect reply.json_at("outage_hours") == "[15,16,17,18,19,20,21]"
    expect reply.int_at("player.score.fuel_spent") == 0
    expect reply.int_at("player.score.chores_missed") == 0
    expect reply.text_at("player.hours.19.source") == "battery"
    expect reply.int_at("hindsight.score.cost") == 0 and reply.int_at("hindsight.hours.size") == 24
  })
}

test "priorities that don't fit the household are refused" with scenarios {
  with_server(() => {
    ann = sign_up("ann")
    misnamed = careful_json.replace("pump", "kettle")
    reply = ann.post("{host_flat(ann)}/practice", trial_json(1, each("[]", misnamed)))
    expect reply.status() == 400 and reply.text_at("field") == "priorities"
    expect enter(ann, "{host_flat(ann)}/days/2027-03-02", misnamed).status() == 400
  })
}

// A scene begins just after 10:00 in Lagos on 1 March, so the coming day is 2 March.
fn tomorrow_at(household: Str) -> Text { "{household}/days/2027-03-02" }

fn enter(player: TestClient, round: Str, priorities: Str) -> Reply {
  player.put("{round}/priorities", "\{\"priorities\": {priorities}}")
}

test "a player can change their priorities until midnight in Lagos" with scenarios {
  with_server(() => {
    bo = sign_up("bo")
    flat = host_flat(sign_up("ann"))
    round = tomorrow_at(flat)
    expect bo.get(flat).text_at("coming_day") == "2027-03-02"
    expect bo.get("{round}/priorities").status() == 404
    expect enter(bo, round, careful_json).status() == 200

    move_clock(13h + 58m)
    expect enter(bo, round, frugal_json).status() == 200
    expect bo.get("{round}/priorities").text_at("priorities.0.appliance") == "lights"
    move_clock(2m)
    expect enter(bo, round, careful_json).text_at("error") == "not_open"
    expect bo.get(flat).text_at("coming_day") == "2027-03-03"
  })
}

test "priorities are refused for any other day, and for a retired household" with scenarios {
  with_server(() => {
    ann = sign_up("ann")
    flat = host_flat(ann)
    for date in ["0000-01-01", "2027-03-01", "2027-03-03", "9999-12-31"] {
      expect enter(ann, "{flat}/days/{date}", careful_json).text_at("error") == "not_open"
    }

    expect enter(ann, tomorrow_at("/households/none"), careful_json).status() == 404
    expect ann.delete(flat).status() == 204
    expect enter(ann, tomorrow_at(flat), careful_json).text_at("error") == "retired"
  })
}

test "before midnight, not even the host can tell which priorities Bo left" with scenarios {
  set_time_limit(5m)
  two_worlds.run(with_server, worlds => {
    (ann, bo) = (sign_up("ann"), sign_up("bo"))
    round = tomorrow_at(host_flat(ann))
    _ = worlds.secretly_either(
      owner: bo,
      outsiders: [ann, anonymous()],
      () => enter(bo, round, careful_json),
      () => enter(bo, round, frugal_json),
    )

    worlds.also_get([round, "{round}/priorities"])
  })
}

fn pass_midnight() {
  move_clock(14h)
  wait(5s)
}

test "a round is played at midnight, and setting the clock back doesn't reopen it" with scenarios {
  with_server(() => {
    ann = sign_up("ann")
    round = tomorrow_at(host_flat(ann))
    expect enter(ann, round, careful_json).status() == 200
    pass_midnight()
    expect stored_rows("results").size == 1 and stored_rows("entries").is_empty()

    move_clock(-2h)
    expect enter(ann, round, frugal_json).text_at("error") == "not_open"
  })
}

// Creates one member, with a working request for each route that the next tests can't guess.
fn set_up_customer(name: Str) -> Customer {
  (owner, spare) = (sign_up(name), log_in(name))
  flat = host_flat(owner)
  _ = owner.post("{flat}/practice", trial_json(1, careful_json))
  _ = enter(owner, "{flat}/days/{owner.get(flat).text_at("coming_day")}", careful_json)
  Customer { people: [owner], leavers: [(spare, spare.new_request("POST", "/logout", ""))] }
}

test "each route keeps members apart" with scenarios {
  set_time_limit(5m)
  access_test.run(with_server, set_up_customer, [
    // Every member may see every household.
    :shared_reply("GET /households"),
    :shared_input("GET /households/:id", "id"),
    :shared_input("POST /households/:id/practice", "id"),
    :shared_input("PUT /households/:id/days/:date/priorities", "id"),
  ])
}

// This sends thousands of generated requests, and fails if one breaks a rule in state.stet, causes
// a panic or gets a 500.
test "no sequence of requests breaks a rule" (seed: request_search.Seed) with scenarios {
  request_search.run(with_server, seed, set_up_customer)
}

test "an old session needs the password to delete the account" with scenarios {
  with_server(() => {
    ann = sign_up("ann")
    wait(day)
    expect ann.delete("/me").status() == 403
    expect ann.call("DELETE", "/me", `{"password":"ann password"}`).status() == 204
  })
}
