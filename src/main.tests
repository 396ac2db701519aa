// Scenes run the real main on a simulated network, disk and clock.
import server/scenarios
import ./helpers/accounts { joined, signed_in }  // so that stet eval has them
import ./helpers/bike_shop { open_bike_shop }    // so that stet eval has it

// Starts the server and runs a scene.
pub fn play(scene: fn()) { set_stage(true, scene) }

// Without `autostart`, the scene starts the server itself.
pub fn set_stage(autostart: Bool, scene: fn()) {
  settings: [Str] = [
    "OWNER_EMAIL=owner@example.com",
    "OWNER_PASSWORD=a-password",
    "SMTP={scenarios.mail_relay_address("smtp")}",
    "MAIL_FROM=app@example.com",
    "SITE_URL=https://app.example",
  ]

  scenarios.run(main, autostart: autostart, settings: settings, scene)
}
