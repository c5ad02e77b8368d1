// Practice days.
import server/scenarios
import /src/samples { careful_json }
import ./helpers/calendar { day_path }
import ./helpers/clients { enter, host_flat, practice, sign_up }
import ./helpers/servers { with_server }

with scenarios

test "a practice day shows fuel and missed chores beside the hindsight plan" {
  with_server(() => {
    flat = host_flat(sign_up("ann"))
    reply = practice(sign_up("bo"), flat, 1, careful_json)
    expect reply.json_at("outage_hours") == "[15,16,17,18,19,20,21]"
    expect reply.int_at("player.score.fuel_spent") == 0
    expect reply.int_at("player.score.chores_missed") == 0
    expect reply.text_at("player.hours.19.source") == "battery"
    expect reply.int_at("hindsight.score.cost") == 0 and reply.int_at("hindsight.hours.size") == 24
  })
}

test "priorities that don't fit the household are refused" {
  with_server(() => {
    ann = sign_up("ann")
    misnamed = careful_json.replace("pump", "kettle")
    reply = practice(ann, host_flat(ann), 1, each("[]", misnamed))
    expect reply.status() == 400 and reply.text_at("field") == "priorities"
    expect enter(ann, day_path(host_flat(ann), 0), misnamed).status() == 400
  })
}
