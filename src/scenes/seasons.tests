// Opening a household's seasons, and listing them.
import tasks
import server/scenarios { stored_rows }
import /src/samples { fueled }
import ./helpers/calendar { d, pass_midnight, pass_midnights }
import ./helpers/clients { enter, host_kiosk, open_season, sign_up }
import ./helpers/replies { bad_field, refusal }
import ./helpers/servers { with_kiosk, with_season }

with scenarios

test "only its host can open a household's season, and one at a time" {
  with_kiosk((ann, kiosk) => {
    opened = open_season(ann, kiosk, d(0), 3)
    expect opened.status() == 201 and opened.text_at("name") == "Harmattan"
    expect opened.text_at("first_day") == d(0) and opened.text_at("last_day") == d(2)
    expect opened.json_at("is_finished") == "false" and opened.int_at("missed_day_cost") == 1000

    expect refusal(open_season(sign_up("bob"), kiosk, d(0), 3)) == "403 not_host"
    expect refusal(open_season(ann, kiosk, d(10), 3)) == "409 season_open"
    expect open_season(ann, "/households/none", d(0), 3).status() == 404
    expect ann.get("{kiosk}/seasons").body == "\{\"seasons\":[{opened.body}]}"
  })
}

test "a season beyond the limits is refused, with the field at fault" {
  with_kiosk((ann, kiosk) => {
    for (field, reply) in [
      ("days", open_season(ann, kiosk, d(0), 1)),
      ("days", open_season(ann, kiosk, d(0), 32)),
      ("first_day", open_season(ann, kiosk, d(-1), 3)),
      ("first_day", open_season(ann, kiosk, d(31), 3)),
      ("first_day", open_season(ann, kiosk, "9999-12-31", 3)),
      ("first_day", open_season(ann, kiosk, "2027-02-30", 3)),
      ("name", open_season(ann, kiosk, d(0), 3, "")),
      ("name", open_season(ann, kiosk, d(0), 3, "ọ".repeat(61))),
    ] {
      expect bad_field(reply) == field
    }

    expect open_season(ann, kiosk, d(30), 31, "ọ".repeat(60)).text_at("last_day") == d(60)
    expect open_season(ann, host_kiosk(ann), d(0), 2, "x").text_at("last_day") == d(1)
  })
}

test "a season that's refused for several reasons gets the first, in the order of NOTES.md" {
  with_season((ann, kiosk, season) => {
    bob = sign_up("bob")
    _ = enter(bob, season, fueled)
    expect ann.delete(kiosk).status() == 204
    expect bad_field(open_season(bob, "/households/none", d(-1), 1)) == "days"
    expect open_season(bob, "/households/none", d(-1), 3).status() == 404
    expect refusal(open_season(bob, kiosk, d(-1), 3)) == "403 not_host"
    expect bad_field(open_season(ann, kiosk, d(-1), 3)) == "first_day"
    expect refusal(open_season(ann, kiosk, d(5), 3)) == "409 retired"
  })
}

test "the next season can be opened once the last day has begun, and the latest is listed first" {
  with_season((ann, kiosk, _) => {
    pass_midnights(2)
    expect refusal(open_season(ann, kiosk, d(3), 3)) == "409 season_open"
    expect ann.get("{kiosk}/seasons").json_at("seasons.0.is_finished") == "false"
    pass_midnight()
    expect open_season(ann, kiosk, d(3), 3).status() == 201

    latest = ann.get("{kiosk}/seasons?limit=1")
    expect latest.int_at("seasons.size") == 1 and latest.text_at("seasons.0.first_day") == d(3)
    rest = ann.get("{kiosk}/seasons?from={latest.text_at("next")}")
    expect rest.int_at("seasons.size") == 1 and rest.json_at("seasons.0.is_finished") == "true"
  })
}

test "of seasons that are opened at once, just one is taken" {
  with_kiosk((ann, kiosk) => {
    replies = simulate(only: [], () => {
      tasks.map_index(3, at => open_season(ann, kiosk, d(at * 5), 3))
    })

    expect replies.map(reply => reply.status()).sorted() == [201, 409, 409]
    expect stored_rows("seasons").size == 1
  })
}
