// What a client does in the scenes of several modules.
import json
import server/scenarios { Reply, TestClient, anonymous, as_user }

pub fn sign_up(name: Str) -> TestClient {
  as_user(name).with_login(anonymous().post("/join", "name={name}&password={name}+password", :form))
}

pub fn log_in(name: Str) -> TestClient {
  as_user(name)
    .with_login(anonymous().post("/login", "name={name}&password={name}+password", :form))
}

pub fn delete_account(member: TestClient, name: Str) {
  expect member.call("DELETE", "/me", "\{\"password\": \"{name} password\"}").status() == 204
}

// `path` is a day's or a season's.
pub fn enter(player: TestClient, path: Str, priorities: Str) -> Reply {
  player.put("{path}/priorities", "\{\"priorities\": {priorities}}")
}

pub fn open_season(
  host: TestClient,
  home: Str,
  first_day: Str,
  days: Int,
  name: Str = "Harmattan",
) -> Reply {
  wanted = json.object().put("name", name).put("first_day", first_day).put("days", days)
  host.post("{home}/seasons", wanted.finish())
}
