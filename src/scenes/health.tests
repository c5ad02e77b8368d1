// These tests watch /healthz on the real server, while its simulated disk fails.
import tasks
import server/scenarios { Reply, anonymous, becomes_true, consistently, set_disk_fault, wait }
import /src/samples { careful_json, flat_json }
import ./helpers/calendar { d, day_path }
import ./helpers/clients {
  enter, host_flat, host_season, list_household, open_season, send_join, send_leave, send_login,
  sign_up,
}
import ./helpers/servers { with_server }

with scenarios

fn healthz() -> Int { anonymous().get("/healthz").status() }

// It has 10 seconds to get there, and then has to stay.
fn expect_health(status: Int) {
  expect becomes_true(10s, () => healthz() == status)
  expect consistently(30s, () => healthz() == status)
}

// One for each route that saves.
type Write = join | log_in | log_out | leave | list | retire | open | enter_day | enter_season

// Sets up for the write, and then sends it to a disk that's failing.
fn send_with_fault(write: Write, name: Str, fault: scenarios.DiskFault) -> Reply {
  member = sign_up(name)
  (home, other) = (host_flat(member), host_flat(member))
  season = host_season(member, home, days: 2)

  set_disk_fault(fault)
  match write {
    :join => send_join("new{name}")
    :log_in => send_login(name)
    :log_out => member.post("/logout", "")
    :leave => send_leave(member, name)
    :list => list_household(member, flat_json)
    :retire => member.delete(home)
    :open => open_season(member, other, d(0), 2)
    :enter_day => enter(member, day_path(home, 0), careful_json)
    :enter_season => enter(member, season, careful_json)
  }
}

test "whichever write the disk refuses, /healthz gets 503 until it can save again" {
  (write, is_full) = (each(Write.all), each(false, true))
  with_server(() => {
    // However long a failure lasts, its end is noticed in time, and so is the next failure.
    for (name, lasts) in [("ann", 10m), ("bo", 0s)] {
      refused = send_with_fault(write, name, if is_full { :full } else { :error })
      expect refused.status() == if is_full { 507 } else { 503 }
      expect_health(503)
      wait(lasts)
      expect healthz() == 503

      set_disk_fault(:ok)
      expect_health(200)
    }

    expect list_household(sign_up("cy"), flat_json).status() == 201
  })
}

test "a failure is noticed however many are refused at once, and though nobody was watching" {
  with_server(() => {
    hosts = ["ann", "bo", "cy"].map(name => sign_up(name))
    set_disk_fault(:error)
    _ = simulate(only: [], () => tasks.map_index(3, at => list_household(hosts[at], flat_json)))
    wait(10s)
    expect healthz() == 503

    set_disk_fault(:ok)
    wait(10s)
    expect healthz() == 200
  })
}
