// Proves that a player's waiting priorities make no difference to what anyone else is shown of a
// round, a season or a practice day. Nothing calls this code. A new route like those needs a line
// in `seen_by`, and its handler should do no more with the State than pass it to that line's
// function.
import error
import time { Date }
import server/http { SignedIn }
import server/members { Members }
import server/private_rows { Private }
import ./entries { Entry }
import ./household { Household }
import ./paging { Page }
import ./practice
import ./priorities { Priorities, Ranked }
import ./results { DayReply, DaysReply, PlayerReply }
import ./seasons { SeasonsReply }
import ./standings { PlayerSeasonReply, TableReply }
import ./state { PlayerKey, SeasonPlayerKey, State }

// Every input that one of those routes takes, and the time.
pub data Question {
  id: Text,
  date: Date,
  season: Text,
  name: Text,
  page: Page,
  guess: Priorities,
  now: Moment,
}

type Answer<T> = replied(T) | refused(error.Error)

fn answer<T>(reply: fn() -> T fails error.Error) -> Answer<T> {
  :replied(reply() catch refusal { return :refused(refusal) })
}

data Seen {
  entry: Answer<Entry>,
  practice: Answer<(Household, List<Ranked>)>,
  days: Answer<DaysReply>,
  day: Answer<DayReply>,
  player: Answer<PlayerReply>,
  season_entry: Answer<Entry>,
  season_list: Answer<SeasonsReply>,
  season_table: Answer<TableReply>,
  season_player: Answer<PlayerSeasonReply>,
}

fn seen_by(viewer: SignedIn<Text>, state: State, people: Members, asked: Question) -> Seen {
  Question { id, date, season, name, page, guess, now } = asked
  Seen {
    entry: answer(() => entries.entry_reply(state, viewer, id, date)),
    practice: answer(() => practice.set_up(state, id, guess)),
    days: answer(() => results.days_reply(state, id, page, now)),
    day: answer(() => results.day_reply(state, people, id, date, page)),
    player: answer(() => results.player_reply(state, people, id, date, name)),
    season_entry: answer(() => entries.season_entry_reply(state, viewer, id, season)),
    season_list: answer(() => seasons.seasons_reply(state, id, page, now)),
    season_table: answer(() => standings.table_reply(state, people, viewer, id, season, page, now)),
    season_player: answer(() => standings.player_reply(state, people, id, season, name)),
  }
}

// Swapping someone else's waiting priorities for any others changes no reply and no refusal. That
// they've entered isn't a secret.
pub fn priorities_stay_hidden(
  edit state: State,
  people: Members,
  viewer: SignedIn<Text>,
  asked: Question,
  key: PlayerKey,
  other: Priorities,
) -> ProofOnly<Bool> fails nothing {
  claim result

  (_, _, player) = key
  if player == viewer.id or not state.entries.has(key) { return proof_only(true) }

  before = seen_by(viewer, state, people, asked)
  state.entries.put(key, Private(player, other))
  after = seen_by(viewer, state, people, asked)
  proof_only(identical(before, after))
}

// Season priorities are kept as an entry for each day, which the proof above covers, and once more
// for their player to read back.
pub fn season_priorities_stay_hidden(
  edit state: State,
  people: Members,
  viewer: SignedIn<Text>,
  asked: Question,
  key: SeasonPlayerKey,
  other: Priorities,
) -> ProofOnly<Bool> fails nothing {
  claim result

  (_, _, player) = key
  if player == viewer.id or not state.season_entries.has(key) { return proof_only(true) }

  before = seen_by(viewer, state, people, asked)
  state.season_entries.put(key, Private(player, other))
  after = seen_by(viewer, state, people, asked)
  proof_only(identical(before, after))
}
