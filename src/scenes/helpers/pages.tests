// Checking that players' pages are found by name, in new data and in old.
import server/scenarios { TestClient }
import ./calendar { d, day_path }
import ./replies { row_at }

// Expects that each way to write these three players' names finds their pages for D and the season.
pub fn expect_pages_of_ada_and_bob(reader: TestClient, kiosk: Str, season: Str) {
  for (name, spellings) in [
    ("ada@example.com", ["ada@example.com", "ada%40example.com", "ADA@example.com"]),
    ("ada@home", ["ada@home", "ada%40home", "Ada@Home"]),
    ("bob", ["bob", "%62ob", "BOB"]),
  ] {
    for spelling in spellings {
      played = reader.get("{kiosk}/days/{d(0)}/players/{spelling}")
      expect played.status() == 200 and played.int_at("rank") == 1 and played.int_at("regret") == 0
      expect row_at(reader.get("{season}/players/{spelling}"), "") == "1 {name} 1 300 0"
    }
  }

  for path in [day_path(kiosk, 0), copy season] {
    expect reader.get("{path}/players/nobody@example.com").status() == 404
  }
}
