// Scenes run the real main on a simulated network, disk and clock.
import server/scenarios { kill, start, wait }
import ./account { signed_in }  // so that stet eval has it

// Starts the server and runs a scene.
pub fn play(scene: fn()) { play_from([], scene) }

// The same, on a data folder that an earlier build saved in a scene on the test farm.
pub fn play_on_saved(folder: [(Str, [u8])], scene: fn()) {
  paths = folder.map(((name, _)) => Text("data/{name}"))
  play_from(List.filled_by(folder.size, at => (paths[at][..], folder[at].1)), () => {
    wait(48h)  // Until then, the store would take this scene's calls for repeats of that one's.
    scene()
  })
}

fn play_from(files: [(Str, [u8])], scene: fn()) {
  settings: [Str] = [
    "ADMIN_EMAIL=manager@example.com",
    "ADMIN_PASSWORD=a-password",
    "SMTP={scenarios.mail_relay_address("smtp")}",
    "MAIL_FROM=app@example.com",
    "SITE_URL=https://app.example",
  ]

  scenarios.run(main, settings: settings, files: files, scene)
}

// Kills the server, and starts it again on what it had saved.
pub fn restart() {
  kill()
  start([])
}
