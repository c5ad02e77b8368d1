// Checking that a household has gone.
import server/scenarios { TestClient }
import /src/samples { careful_json }
import ./calendar { day_path }
import ./clients { enter, practice }

// Expects every route to answer as it does for a household that never was.
pub fn expect_removed(member: TestClient, flat: Str) {
  answers = answers_about(member, flat)
  expect answers.all(((status, _)) => status == 404)
  expect answers == answers_about(member, "/households/none")
}

// What each route that names a household answers.
fn answers_about(member: TestClient, flat: Str) -> List<(Int, Text)> {
  round = day_path(flat, 0)
  paths: List<Text> = [flat, "{flat}/days", round, "{round}/priorities", "{round}/players/bo"]
  replies = paths.map(path => member.get(path)) + [
    practice(member, flat, 1, careful_json),
    enter(member, round, careful_json),
    member.delete(flat),
  ]

  replies.map(reply => (reply.status(), reply.body))
}
