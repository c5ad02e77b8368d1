// Practice days.
import server/scenarios
import /src/samples { careful_json, fueled, kiosk_json, unfueled }
import ./helpers/calendar { day_path }
import ./helpers/clients { enter, host_flat, host_household, practice, sign_up }
import ./helpers/replies { bad_field }
import ./helpers/servers { with_season, with_server }

with scenarios

test "a practice day shows fuel and missed chores beside the hindsight plan" {
  with_server(() => {
    flat = host_flat(sign_up("ann"))
    reply = practice(sign_up("bo"), flat, 1, careful_json)
    expect reply.json_at("outage_hours") == "[15,16,17,18,19,20,21]"
    expect reply.int_at("player.score.fuel_spent") == 0
    expect reply.int_at("player.score.chores_missed") == 0
    expect reply.text_at("player.hours.19.source") == "battery"
    expect reply.int_at("hindsight.score.cost") == 0 and reply.int_at("hindsight.hours.size") == 24
  })
}

test "a practice day takes any seed of 32 bits, even in a retired household" {
  with_season((ann, kiosk, season) => {
    _ = enter(sign_up("bob"), season, fueled)
    expect ann.delete(kiosk).status() == 204
    mia = sign_up("mia")
    for seed in [0, 4_294_967_295] {
      reply = practice(mia, kiosk, seed, unfueled)
      expect reply.json_at("outage_hours") == "[0]"
      expect reply.int_at("player.score.cost") == 500
      expect reply.int_at("hindsight.score.cost") == 300
    }

    for seed in [-1, 4_294_967_296] {
      expect bad_field(practice(mia, kiosk, seed, unfueled)) == "seed"
    }
  })
}

test "an appliance that can never fit keeps those below it off, even on public power" {
  with_server(() => {
    ann = sign_up("ann")
    too_large = `{"name":"welder","units_per_hour":11,"penalty":100,"needs":[{"from":0,"until":2}]}`
    list_start = `"appliances": [`
    kiosk = host_household(ann, kiosk_json.replace(list_start, "{list_start}{too_large},"))
    welder = `{"appliance":"welder"}`
    fridge = `{"appliance":"fridge","may_start_generator":true}`

    welder_first = practice(ann, kiosk, 0, "[{welder},{fridge}]")
    expect welder_first.text_at("player.hours.1.source") == "public"
    expect welder_first.json_at("player.hours.1.ran") == "[]"
    expect welder_first.json_at("player.score")
      == `{"fuel_spent":0,"chores_missed":3,"penalties":1100,"cost":1100}`

    fridge_first = practice(ann, kiosk, 0, "[{fridge},{welder}]")
    expect fridge_first.json_at("player.score")
      == `{"fuel_spent":300,"chores_missed":1,"penalties":100,"cost":400}`
    expect [welder_first, fridge_first].all(reply => reply.int_at("hindsight.score.cost") == 400)
  })
}

test "priorities that don't fit the household are refused" {
  with_server(() => {
    ann = sign_up("ann")
    misnamed = careful_json.replace("pump", "kettle")
    reply = practice(ann, host_flat(ann), 1, each("[]", misnamed))
    expect bad_field(reply) == "priorities"
    expect enter(ann, day_path(host_flat(ann), 0), misnamed).status() == 400
  })
}
