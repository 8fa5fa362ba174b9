// Scenes run the real main on a simulated network, disk and clock.
import server/members
import server/rules
import server/scenarios { kill, start }
import ./account { joined }  // so that stet eval has it

// Starts the server and runs a scene. Put any settings that the server needs here, as in "LIMIT=5".
pub fn play(scene: fn()) {
  settings: [Str] = [
    "ADMIN_EMAIL=admin@example.com",
    "ADMIN_PASSWORD=a-password",
    "SMTP={scenarios.mail_relay_address("smtp")}",
    "MAIL_FROM=app@example.com",
    "SITE_URL=https://app.example",
  ]

  scenarios.run(main_on_old_data, settings: settings, scene)
}

// Disables an account and leaves its consents standing, which earlier releases did.
pub fn disable_as_of_old(id: Str) {
  kill()
  start(["DISABLED_OF_OLD={id}"])
}

fn main_on_old_data() -> u8 {
  if Env.get("DISABLED_OF_OLD") is some(id) {
    disable_in_store(id) catch e { panic("{e}") }
  }

  main()
}

fn disable_in_store(id: Str) {
  with saved_state.Store = database.open(state.store_options) {
    database.change(rules.no_caller(), (_, tx) => {
      members.disable(edit tx, id, members.allowed_by_app(), database)
    })

    database.close()
  }
}
