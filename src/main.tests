// Scenes run the real main on a simulated network, disk and clock. helpers/ has what they share.
import server/scenarios
import ./helpers/users { invited }  // so that stet eval has it

// Starts the server and runs a scene.
pub fn play(scene: fn()) { play_in("UTC0", scene) }

// Runs a scene on a data folder that an earlier release left.
pub fn play_on(saved_files: [(Str, [u8])], scene: fn()) {
  paths = saved_files.map(file => Text("data/{file.0}"))
  play_in("UTC0", files: List.filled_by(paths.size, i => (paths[i][..], saved_files[i].1)), scene)
}

pub fn play_in(time_zone: Str, files: [(Str, [u8])] = [], scene: fn()) {
  settings: [Str] = [
    "ADMIN_EMAIL=admin@example.com",
    "ADMIN_PASSWORD=a-password",
    "SMTP={scenarios.mail_relay_address("smtp")}",
    "TZ={time_zone}",
    "MAIL_FROM=app@example.com",
    "SITE_URL=https://app.example",
  ]

  scenarios.run(main, settings: settings, files: files, scene)
}
