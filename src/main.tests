// Scenes run the real main on a simulated network, disk and clock. cast.tests has their helpers.
import test_tabs { css, open_tab }
import server/scenarios { becomes_true }
import ./account { join_by_form, sign_in_by_form }
import ./account { joined }  // so that stet eval has it

// Starts the server and runs a scene.
pub fn play(scene: fn()) { scenarios.run(main, settings: scene_settings(), scene) }

// A request may hold only this many bytes, so that a small register can stand for a large one.
pub fn play_with_memory(memory: Size, scene: fn()) {
  scenarios.run(() => {
    serve(http.Config { ..routes.config(), memory })
    0
  }, settings: scene_settings(), scene)
}

fn scene_settings() -> List<Text> {
  [
    "ADMIN_EMAIL=admin@example.com",
    "ADMIN_PASSWORD=a-password",
    "SMTP={scenarios.mail_relay_address("smtp")}",
    "MAIL_FROM=app@example.com",
    "SITE_URL=https://app.example",
  ]
}

test "the example in README.md runs as it's shown" with scenarios, test_tabs {
  play(() => {
    office = open_tab("/")
    sign_in_by_form(office, "admin", "a-password")
    office.click("Add a candidate")
    office.type("Full name", "Lê Văn An")
    office.type("Candidate number", "01000001")
    office.type("Date of birth", "2008-05-14")
    office.type("Email they sign in with", "an@example.com")
    office.type("Mathematics", "8.40")
    office.type("Physics", "7.85")
    office.type("Chemistry", "7.75")
    office.click("Save the record")

    window = open_tab("/", browser: "private")
    join_by_form(window, "an")
    window.click("Share a result")
    window.type("Who is it for?", "Đại học Huế")
    for choice in ["Yes or no", "A00"] { window.click(choice) }
    window.type("Threshold", "24")
    expect window.is_visible("Reaches 24.00")
    for button in ["Make the code", "Copy the code"] { window.click(button) }
    code = window.copied() else never

    window.click("Sign out")
    window.paste("Share code", code)
    window.click("Check")
    expect window.texts(css(".identity, .answer p"))
      == ["Lê Văn An", "Reaches 24.00", "Mathematics + Physics + Chemistry"]

    office.click("Regrade")
    office.type("Mathematics", "8.39")
    office.type("Reason, which the candidate will see", "Appeal")
    office.click("Save the regrade")
    expect becomes_true(5s, () => window.is_visible("Doesn't reach 24.00"))
    expect window.has_text(css(".statement .alert"), "A regrade has changed this answer")

    an = open_tab("/", browser: "private")
    sign_in_by_form(an, "an", "a-password")
    for button in ["My codes", "Withdraw {code}", "Withdraw it"] { an.click(button) }
    expect becomes_true(5s, () => window.is_visible("This code shows nothing"))
  })
}
