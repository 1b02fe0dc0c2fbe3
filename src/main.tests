// Scenes run the real main on a simulated network, disk and clock.
import server/scenarios
import ./account { signed_in }  // so that stet eval has it
import ./people { invited }     // so that stet eval has it

// Starts the server and runs a scene.
pub fn play(scene: fn()) {
  settings = server_settings()
  scenarios.run(main, settings: settings.map(it => it[..]), scene)
}

// Runs a program that saves some data, and only then starts the server and the scene.
pub fn play_after(save_data: concurrent fn(Str) -> u8, scene: fn()) {
  settings = server_settings() + ["DATA=data"]
  scenarios.run(
    main,
    autostart: false,
    settings: settings.map(it => it[..]),
    other_programs: save_data,
    () => {
      expect scenarios.run_command("", program: "save-data").exit_code == 0
      scenarios.start([])
      scene()
    },
  )
}

// Put any settings that the server needs here, as in "LIMIT=5".
fn server_settings() -> List<Text> {
  [
    "ADMIN_EMAIL=admin@example.com",
    "ADMIN_PASSWORD=a-password",
    "SMTP={scenarios.mail_relay_address("smtp")}",
    "MAIL_FROM=app@example.com",
    "SITE_URL=https://app.example",
  ]
}
