// Scenes run the real main on a simulated network, disk and clock.
import server/scenarios
import ./account { joined }  // so that stet eval has it

// Starts the server and runs a scene.
pub fn play(scene: fn()) { play_in("UTC0", scene) }

pub fn play_in(time_zone: Str, scene: fn()) {
  scenarios.run(main, settings: settings_for(time_zone).map(it => it[..]), scene)
}

// The same, but `earlier` runs first, and can leave data for the server to open.
pub fn play_after(earlier: concurrent fn(Str) -> u8, scene: fn()) {
  settings = settings_for("UTC0")
  scenarios.run(
    main,
    autostart: false,
    settings: settings.map(it => it[..]),
    other_programs: earlier,
    () => {
      expect scenarios.run_command("", program: "earlier").exit_code == 0
      scenarios.start([])
      expect scenarios.becomes_true(
        10s,
        () => scenarios.anonymous().get("/healthz").status() == 200,
      )
      scene()
    },
  )
}

fn settings_for(time_zone: Str) -> List<Text> {
  [
    "TZ={time_zone}",
    "ADMIN_EMAIL=admin@example.com",
    "ADMIN_PASSWORD=a-password",
    "SMTP={scenarios.mail_relay_address("smtp")}",
    "MAIL_FROM=app@example.com",
    "SITE_URL=https://app.example",
  ]
}
