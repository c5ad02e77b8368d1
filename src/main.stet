// Until the Power Returns: a daily game of battery, generator and unreliable power. README.md has
// the rules of the game, and NOTES.md what must always hold.

import cores
import settings
import system
import server/auth
import server/config
import server/http
import server/members
import server/private_rows
import server/saved_state
import server/slots
import ./access
import ./accounts
import ./entries
import ./health { Health }
import ./hindsight
import ./hosting
import ./midnight
import ./practice
import ./privacy
import ./results
import ./seasons
import ./standings
import ./state { Limits, database }

// Until their round has closed, priorities can be read only for the player who left them.
claim never uses private_rows.read_as except [
  access.own_entry,
  access.own_season_entry,
  access.closed_entries,
]

// Nor are they put in an index, which any code could search.
claim never uses private_rows.Private.read_for_index

// A search can take 5 MB, so each one waits its turn, for a slot or in midnight's queue.
claim before hindsight.cheapest_plan inside slots.run_when_free, midnight.draw { true }

// An account is removed only by a call that checks its password, however fresh the login.
claim before members.remove_account inside members.delete_account { true }
claim before members.delete_account(password_grace: grace) { grace == 0s }

fn add_routes(edit router: http.Router<Text>) {
  accounts.add_routes(edit router)
  hosting.add_routes(edit router)
  entries.add_routes(edit router)
  practice.add_routes(edit router)
  results.add_routes(edit router)
  seasons.add_routes(edit router)
  standings.add_routes(edit router)
  midnight.add_jobs(edit router)
  health.add_routes(edit router)
}

fn sign_in(request: http.SignInRequest) -> auth.SignIn<Text> {
  members.identify_caller(request, database.members())
}

fn read_limits() -> Limits {
  if Env.get("MAX_HOUSEHOLDS") is none { return Limits { max_households: 5_000 } }

  // `settings.int` gives none for an empty value.
  max_households = settings.int("MAX_HOUSEHOLDS", min: 1)
    else fail settings.invalid("MAX_HOUSEHOLDS", "it's empty")
  Limits { max_households }
}

// HOSTS lists the names that the server answers to, DATA is the folder for its data, and
// MAX_HOUSEHOLDS is the most households that it keeps.
pub fn main() {
  system.private_file_modes()  // so that this machine's other users can't read what it saves
  host = settings.host("HOST") else "127.0.0.1"
  port = settings.port("PORT") else 8080
  limits = read_limits()

  http_config = http.Config {
    max_body: 65_536,
    logged_params: ["id"],  // The log shows each write's :id, so it mustn't be a secret.
  }

  // Check the settings first, since opening the data may upgrade it, and that can't be undone.
  http_config.validate(host)
  with settings.Given = settings.give(limits),
      saved_state.Store = database.open(),
      Health = health.new_status() {
    // Up to four cores serve requests. They share what's provided above, and each has its own
    // copy of anything that's created inside this call.
    cores.each(config.core_count(port), _ => {
      http.serve(
        host,
        port,
        http_config,
        sign_in,
        health.refuse,
        add_routes,
        store: database.upkeep(),
      )
    })
  }
}
