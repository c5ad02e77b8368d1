// Whether the server can save, for a monitor. A request that fails on the server's side only raises
// a doubt, since it may have had another cause. A trial write settles it. So a server that's well
// writes nothing for this.
import error
import tasks
import server/http { Request, Response }
import server/rules
import ./lagos
import ./state { database }

const between_trials = 1s
const doubted = tasks.Notify.new()

pub type Status { has_doubt: Bool = false, is_saving: Bool = true }

pub locked port Health = Status { raise_doubt, take_doubt, settle, is_ok }

pub fn new_status() -> Status { Status {} }

fn Status.raise_doubt(edit self) {
  @has_doubt = true
  doubted.wake_all()
}

// Returns whether a trial is due. They go on for as long as they fail.
fn Status.take_doubt(edit self) -> Bool { replace(edit @has_doubt, false) or not @is_saving }

fn Status.settle(edit self, is_saving: Bool) { @is_saving = is_saving }

fn Status.is_ok(self) -> Bool { @is_saving }

pub fn add_routes(edit router: http.Router<Text>) {
  router.health("/healthz", () => Health.is_ok())
  router.background(run_trials)
}

// Every refusal comes through here, whichever route it's from.
pub fn refuse(request: Request, failure: error.Error) -> Response {
  if failure.status >= 500 { Health.raise_doubt() }
  http.coded_errors(request, failure)
}

fn run_trials() {
  while doubted.wait_until(forever, () => Health.take_doubt()) {
    Health.settle(can_save())
    if tasks.sleep(between_trials) is not :woke { return }
  }
}

// A change with no edits never reaches the disk. So this one adds a row and removes it again, under
// an id that no household has.
fn can_save() -> Bool {
  database.change(rules.no_caller(), (state, tx) => {
    tx.allow_when_full()
    key = ("", lagos.coming_day(tx.now))
    state.rounds.insert(key, :closed)
    state.rounds.remove(key)
  }) catch failure {
    return failure.cause is :no_memory  // Players can still read and leave then.
  }

  true
}
