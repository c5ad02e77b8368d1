// Listing households, and the server's limit on them.
import tasks
import server/scenarios { Reply, anonymous, kill, start, stored_rows }
import /src/samples { careful_json, flat_json, kiosk_json }
import ./helpers/calendar { day_path, pass_midnight }
import ./helpers/clients { enter, host_flat, host_kiosk, list_household, sign_up }
import ./helpers/replies { bad_field }
import ./helpers/servers { with_max_households, with_server }

with scenarios

fn is_server_full(reply: Reply) -> Bool {
  reply.status() == 409 and reply.text_at("error") == "server_full"
}

test "a household is saved once for each idempotency key, and survives a crash" {
  with_server(() => {
    ann = sign_up("ann").with_header("idempotency-key", "k")
    flat = host_flat(ann)
    expect host_flat(ann) == flat
    kill()
    start([])
    expect ann.get("/households").int_at("households.size") == 1
    expect ann.get(flat).text_at("household.appliances.1.name") == "pump"
  })
}

test "a household that can't be played is refused, with the field at fault" {
  with_server(() => {
    reply = list_household(sign_up("ann"), flat_json.replace(`"capacity": 20`, `"capacity": 7`))
    expect bad_field(reply) == "battery"
    expect list_household(anonymous(), flat_json).status() == 401
  })
}

test "households come in pages" {
  with_server(() => {
    ann = sign_up("ann")
    for _ in 0..3 { _ = host_flat(ann) }
    first = ann.get("/households?limit=2")
    expect first.int_at("households.size") == 2
    expect ann.get("/households?limit=2&from={first.text_at("next")}").int_at("households.size")
      == 1
  })
}

test "a page has 50 households, unless it's given a limit from 1 to 200" {
  with_max_households(200, () => {
    ann = sign_up("ann")
    for _ in 0..200 { _ = host_kiosk(ann) }
    usual = ann.get("/households")
    expect usual.int_at("households.size") == 50 and usual.contains(`"next"`)
    whole = ann.get("/households?limit=200")
    expect whole.int_at("households.size") == 200 and not whole.contains(`"next"`)
    for limit in [0, 201] { expect ann.get("/households?limit={limit}").status() == 400 }
  })
}

test "a full server takes no listing until a household is removed, and its games go on" {
  with_max_households(2, () => {
    (ann, bo) = (sign_up("ann"), sign_up("bo"))
    (first, second) = (host_flat(ann), host_flat(ann))
    expect is_server_full(list_household(bo, flat_json))
    expect stored_rows("listings").size == 2
    expect enter(bo, day_path(first, 0), careful_json).status() == 200

    expect ann.delete(first).status() == 204
    expect is_server_full(list_household(bo, flat_json))
    expect ann.delete(second).status() == 204
    expect list_household(bo, flat_json).status() == 201
  })
}

test "a listing that's over both its host's limit and the server's gets `server_full`" {
  with_max_households(200, () => {
    ann = sign_up("ann")
    for _ in 0..200 { _ = host_kiosk(ann) }
    expect is_server_full(list_household(ann, kiosk_json))
  })
}

test "data with more households than the limit opens, and all of them can be played" {
  with_server(() => {
    ann = sign_up("ann")
    flats = List.filled_by(3, _ => host_flat(ann))
    start(["MAX_HOUSEHOLDS=2"])
    expect ann.get("/households").int_at("households.size") == 3
    for flat in flats {
      expect enter(ann, day_path(flat, 0), careful_json).status() == 200
    }

    expect is_server_full(list_household(ann, flat_json))
    expect ann.delete(flats[0]).status() == 204

    pass_midnight()
    for flat in flats {
      expect ann.get("{day_path(flat, 0)}/players/ann").status() == 200
    }
  })
}

test "of listings that arrive at once, just those that fit are taken" {
  with_max_households(3, () => {
    hosts = [sign_up("ann"), sign_up("bo")]
    _ = host_flat(hosts[0])
    replies = simulate(only: [], () => {
      tasks.map_index(6, at => list_household(hosts[at % 2], flat_json))
    })

    expect replies.count(reply => reply.status() == 201) == 2 and replies.count(is_server_full) == 4
    expect stored_rows("listings").size == 3
  })
}
