// Reading replies into short values that a test can compare.
import server/scenarios { Reply }

// The status and the error's code, as in "409 retired".
pub fn refusal(reply: Reply) -> Text { "{reply.status()} {reply.text_at("error")}" }

// The field that a 400 blames, or none for any other status.
pub fn bad_field(reply: Reply) -> Text? {
  if reply.status() == 400 { reply.text_at("field") } else { none }
}

// A row of a season's table, as its rank, name, days played, cost and regret. `at` comes before
// each field's name, as "me." does.
pub fn row_at(reply: Reply, at: Str) -> Text {
  fields = ["rank", "name", "days_played", "cost", "regret"]
  fields.map(field => reply.json_at("{at}{field}")).join(" ").replace(`"`, "")
}

// Each row of a page of a season's table.
pub fn rows(page: Reply) -> List<Text> {
  List.filled_by(page.int_at("standings.size"), at => row_at(page, "standings.{at}."))
}

pub fn names_on(page: Reply) -> List<Text> {
  List.filled_by(page.int_at("standings.size"), at => page.text_at("standings.{at}.name"))
}

// One field of each day on a player's page of a season.
pub fn by_day(page: Reply, field: Str) -> Text {
  List.filled_by(page.int_at("days.size"), at => page.json_at("days.{at}.{field}")).join(" ")
}
