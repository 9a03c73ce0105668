// Scenes run the real main on a simulated network, disk and clock.
import server/members
import server/scenarios
import ./roles { Role }
import ./helpers/users { joined }  // so that stet eval has it

// Starts the server and runs a scene.
pub fn play(scene: fn()) { scenarios.run(main, settings: scene_settings(), scene) }

// Like `play`, on rows that an earlier release could have saved. They're added with the admin.
pub fn play_on(add_rows: fn(edit state.State), scene: fn()) {
  scenarios.run(() => {
    with saved_state.Store = database.open(state.store_options) {
      members.add_admin_from_env_with(
        "ADMIN_EMAIL",
        "ADMIN_PASSWORD",
        database,
        Role.admin.rank(),
        (draft, _) => add_rows(edit draft.state),
      )
    }

    main()
  }, settings: scene_settings(), scene)
}

// Every scene has an admin, and a mail relay whose mail it can read.
fn scene_settings() -> List<Text> {
  [
    "ADMIN_EMAIL=admin@example.com",
    "ADMIN_PASSWORD=a-password",
    "SMTP={scenarios.mail_relay_address("smtp")}",
    "MAIL_FROM=app@example.com",
    "SITE_URL=https://app.example",
  ]
}
