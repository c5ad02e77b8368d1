// Finding a player's pages by their name, however odd it is.
import json
import server/scenarios { anonymous, as_user }
import /src/samples { fueled }
import ./helpers/calendar { day_path, pass_midnight }
import ./helpers/clients { enter, sign_up }
import ./helpers/pages { expect_pages_of_ada_and_bob }
import ./helpers/replies { refusal }
import ./helpers/servers { with_season }

with scenarios

// Pieces of a name that mean something in an address or a path, or have an odd case or spelling.
const name_pieces: List<Text> = [
  "a",
  "B",
  "@",
  ".",
  "/",
  `\`,
  "%",
  "%2F",
  "?",
  "#",
  ";",
  "+",
  " ",
  ":",
  "*",
  "ß",
  "İ",
  "Ọ",
  "o\u{323}",
]

test "a player who's named by an email address has their pages" {
  with_season((ann, kiosk, season) => {
    for name in ["ada@example.com", "ada@home", "bob"] { _ = enter(sign_up(name), season, fueled) }
    pass_midnight()
    expect_pages_of_ada_and_bob(ann, kiosk, season)
  })
}

test "whoever is in the standings or the table has their page, under the name that's shown" {
  set_time_limit(5m)
  first = name_pieces[each(0..name_pieces.size)]
  with_season((ann, kiosk, season) => {
    _ = enter(ann, season, fueled)
    for name in name_pieces.flat_map(second => ["{first}{second}", "x{first}{second}y"]) {
      login = json.object().put("name", name).put("password", "a long password")
      joined = anonymous().post("/join", login.finish())
      if joined.status() == 200 {
        expect enter(as_user(name).with_login(joined), season, fueled).status() == 200
      } else {
        expect refusal(joined) is "400 bad_name" | "409 taken"
      }
    }

    pass_midnight()
    for path in [day_path(kiosk, 0), copy season] {
      board = ann.get(path)
      expect not board.contains(`"next"`)
      for at in 0..board.int_at("standings.size") {
        name = board.text_at("standings.{at}.name").percent_encode()
        expect ann.get("{path}/players/{name}").status() == 200
        expect ann.get("{season}/players/{name}").text_at("name").percent_encode() == name
      }
    }
  })
}
