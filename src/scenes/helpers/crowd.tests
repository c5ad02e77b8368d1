// Three players, and the actions that generated scenes put them through in a kiosk's season.
import server/scenarios { Reply, TestClient, move_clock, power_loss, start, wait }
import /src/samples { fueled, unfueled }
import ./calendar { day_path, until_midnight }
import ./clients { delete_account, enter, sign_up }

pub type Player = bob | cal | dee
pub type Route = for_day | for_season

// `enters` leaves `fueled` if its Bool is true, and otherwise `unfueled`.
pub type Action = enters(Player, Route, Bool) | leaves(Player) | midnight | down_at_midnight
pub type Actions = List<Action> where it.size <= 14

// The paths of a kiosk and its season.
pub data Game { kiosk: Text, season: Text }

// `coming` is the coming day's distance from D.
pub type Crowd { clients: List<TestClient>, games: List<Game>, pub readonly coming: Int = 0 }

// Signs up the players, who will each send the same entries to all of these games.
pub fn Crowd.new(games: [Game]) -> Crowd {
  Crowd { clients: Player.all.map(who => sign_up(who.name)), games }
}

// Takes the action, and lets the server catch up. For an entry, it returns each game's reply.
pub fn Crowd.act(edit self, action: Action) -> List<Reply> {
  var replies = List<Reply>()
  match action {
    :enters(who, route, is_fueled) => for game in @games {
      path = match route {
        :for_day => day_path(game.kiosk, @coming)
        :for_season => copy game.season
      }

      replies.push(enter(@clients[Int(who)], path, if is_fueled { fueled } else { unfueled }))
    }
    :leaves(who) => {
      delete_account(@clients[Int(who)], who.name)
      @clients[Int(who)] = sign_up(who.name)  // They come back as a newcomer.
    }
    :midnight => {
      move_clock(until_midnight())
      @coming += 1
    }
    :down_at_midnight => {
      power_loss()
      move_clock(until_midnight())
      start([])
      @coming += 1
    }
  }

  wait(5s)
  replies
}
