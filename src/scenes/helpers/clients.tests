// The requests that clients send in scenes. A `home` is a household's path.
import json
import server/scenarios { Reply, TestClient, anonymous, as_user }
import /src/samples { flat_json, kiosk_json }
import ./calendar { d }

pub fn send_join(name: Str) -> Reply { anonymous().post("/join", login_form(name), :form) }

pub fn send_login(name: Str) -> Reply { anonymous().post("/login", login_form(name), :form) }

fn login_form(name: Str) -> Text { "name={name}&password={name}+password" }

pub fn send_leave(member: TestClient, name: Str) -> Reply {
  member.call("DELETE", "/me", "\{\"password\": \"{name} password\"}")
}

pub fn sign_up(name: Str) -> TestClient { as_user(name).with_login(send_join(name)) }

pub fn log_in(name: Str) -> TestClient { as_user(name).with_login(send_login(name)) }

pub fn delete_account(member: TestClient, name: Str) {
  expect send_leave(member, name).status() == 204
}

pub fn list_household(host: TestClient, described: Str) -> Reply {
  host.post("/households", described)
}

// Lists a household, and returns its path.
pub fn host_household(host: TestClient, described: Str) -> Text {
  "/households/{list_household(host, described).text_at("id")}"
}

pub fn host_flat(host: TestClient) -> Text { host_household(host, flat_json) }

// Lists the sample household with an outage that lasts all day, whatever the seed.
pub fn host_dark_flat(host: TestClient) -> Text {
  dark = flat_json.replace(
    `"percent": 70, "earliest": 0, "latest": 2, "shortest": 3, "longest": 8`,
    `"percent": 100, "earliest": 0, "latest": 0, "shortest": 24, "longest": 24`,
  )

  host_household(host, dark)
}

pub fn host_kiosk(host: TestClient) -> Text { host_household(host, kiosk_json) }

// `figure` is the JSON to send as `missed_day_cost`, which is left out if that's none.
pub fn open_season(
  host: TestClient,
  home: Str,
  first_day: Str,
  days: Int,
  name: Str = "Harmattan",
  figure: Str? = none,
) -> Reply {
  var wanted = json.object().put("name", name).put("first_day", first_day).put("days", days)
  if figure is some(sent) { wanted = wanted.raw("missed_day_cost", sent) }
  host.post("{home}/seasons", wanted.finish())
}

pub fn season_path(home: Str, opened: Reply) -> Text { "{home}/seasons/{opened.text_at("id")}" }

// Opens a season that begins `first` days after D, and returns its path.
pub fn host_season(
  host: TestClient,
  home: Str,
  first: Int = 0,
  days: Int = 3,
  figure: Str? = none,
) -> Text {
  season_path(home, open_season(host, home, d(first), days, figure: figure))
}

// `path` is a day's or a season's.
pub fn enter(player: TestClient, path: Str, priorities: Str) -> Reply {
  player.put("{path}/priorities", "\{\"priorities\": {priorities}}")
}

// The priorities that a player is shown for a day or a season, or none at a 404.
pub fn shown(player: TestClient, path: Str) -> Text? {
  reply = player.get("{path}/priorities")
  if reply.status() == 404 { none } else { reply.json_at("priorities") }
}

pub fn practice(player: TestClient, home: Str, seed: Int, priorities: Str) -> Reply {
  player.post("{home}/practice", "\{\"seed\": {seed}, \"priorities\": {priorities}}")
}

// A player's cost on the page of each of three days.
pub fn daily_costs(reader: TestClient, kiosk: Str, name: Str, first: Int = 0) -> List<Int> {
  List.filled_by(3, at => {
    reader.get("{kiosk}/days/{d(first + at)}/players/{name}").int_at("player.score.cost")
  })
}
