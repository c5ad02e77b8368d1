// Members' accounts, and what goes with one that's deleted.
import server/scenarios { day, kill, move_clock, start, stored_rows, wait }
import /src/samples { careful_json, frugal_json }
import ./helpers/calendar { day_path, pass_midnight }
import ./helpers/clients { delete_account, enter, host_dark_flat, host_flat, log_in, sign_up }
import ./helpers/servers { with_server }

with scenarios

test "logging out ends just that session, and a restart doesn't bring it back" {
  with_server(() => {
    (first, second) = (sign_up("ann"), log_in("ann"))
    expect first.post("/logout", "").status() == 204
    for _ in 0..2 {
      expect first.get("/households").status() == 401 and second.get("/households").status() == 200
      kill()
      start([])
    }
  })
}

test "an old session needs the password to delete the account" {
  with_server(() => {
    ann = sign_up("ann")
    wait(day)
    expect ann.delete("/me").status() == 403
    delete_account(ann, "ann")
  })
}

test "a wrong or missing password doesn't delete an account, however fresh the login" {
  with_server(() => {
    ann = sign_up("ann")
    round = day_path(host_flat(ann), 0)
    expect enter(ann, round, careful_json).status() == 200
    expect ann.call("DELETE", "/me", `{"password":"not my password"}`).status() == 403
    expect ann.delete("/me").status() == 403
    wait(5s)
    expect ann.get("{round}/priorities").status() == 200
    delete_account(ann, "ann")
  })
}

test "an account is deleted just when its own password is sent, whenever that is" {
  // The last of these is a clock that has been set back.
  since_login = each(0s, 599s, 601s, day, -1h)
  with_server(() => {
    (ann, _) = (sign_up("ann"), sign_up("bo"))
    move_clock(since_login)
    for wrong in ["", "\{}", `{"password":null}`, `{"password":""}`, `{"password":"bo password"}`] {
      expect ann.call("DELETE", "/me", wrong).status() == 403
      expect ann.get("/households").status() == 200
    }

    delete_account(ann, "ann")
    expect ann.get("/households").status() == 401
  })
}

test "when a host leaves, their own results go and the other players' stay" {
  with_server(() => {
    (ann, bo) = (sign_up("ann"), sign_up("bo"))
    flat = host_dark_flat(ann)
    _ = enter(ann, day_path(flat, 0), careful_json)
    _ = enter(bo, day_path(flat, 0), frugal_json)
    pass_midnight()
    for player in [ann, bo] { _ = enter(player, day_path(flat, 1), careful_json) }
    delete_account(ann, "ann")
    wait(1m)
    expect bo.get(flat).json_at("is_retired") == "true"

    pass_midnight()
    for at in 0..2 {
      board = bo.get(day_path(flat, at))
      expect board.int_at("standings.size") == 1 and board.int_at("standings.0.rank") == 1
    }

    expect stored_rows("results").size == 2
  })
}

test "a round whose only player left before midnight is played with no standings" {
  with_server(() => {
    (ann, bo) = (sign_up("ann"), sign_up("bo"))
    flat = host_flat(bo)
    _ = enter(ann, day_path(flat, 0), careful_json)
    delete_account(ann, "ann")
    wait(1m)
    expect stored_rows("entries").is_empty() and bo.get(flat).json_at("is_retired") == "false"

    pass_midnight()
    expect bo.get(day_path(flat, 0)).int_at("standings.size") == 0
  })
}
