// The ways that a scene begins. Each runs the real server on a simulated network, disk and clock.
import server/scenarios { TestClient, move_clock, start, write_file }
import /src/main
import ./clients { host_kiosk, host_season, sign_up }

pub fn with_server(scene: fn()) { scenarios.run(main.main, scene) }

pub fn with_max_households(limit: Int, scene: fn()) {
  scenarios.run(main.main, settings: ["MAX_HOUSEHOLDS={limit}"], scene)
}

// Ann hosts a kiosk. The scene is given Ann, and the kiosk's path.
pub fn with_kiosk(scene: fn(TestClient, Text)) {
  with_server(() => {
    ann = sign_up("ann")
    scene(ann, host_kiosk(ann))
  })
}

// Ann's kiosk also has a season of three days from D, whose path the scene is given last.
pub fn with_season(figure: Str? = none, scene: fn(TestClient, Text, Text)) {
  with_kiosk((ann, kiosk) => scene(ann, kiosk, host_season(ann, kiosk, figure: figure)))
}

// The server starts on the files of a data folder, this much `later` than a scene usually begins.
pub fn with_saved_data(files: [(Str, [u8])], later: Duration = 0s, scene: fn()) {
  scenarios.run(main.main, autostart: false, () => {
    for (name, bytes) in files { write_file("data/{name}", bytes) }
    move_clock(later)
    start([])
    scene()
  })
}
