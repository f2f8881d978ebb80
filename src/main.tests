// Scenes run the real main on a simulated network, disk and clock.
import test_tabs { BrowserTab, open_tab }
import server/scenarios
import ./account { join_by_form, sign_in_by_form }
import ./account { joined }  // so that stet eval has it

// Starts the server and runs a scene. Put any settings that the server needs here, as in "LIMIT=5".
pub fn play(scene: fn()) { play_in("UTC", scene) }

pub fn play_in(time_zone: Str, scene: fn()) {
  scenarios.run(main, settings: settings_in(time_zone), scene)
}

pub fn settings_in(time_zone: Str) -> List<Text> {
  [
    "ADMIN_EMAIL=admin@example.com",
    "ADMIN_PASSWORD=a-password",
    "SMTP={scenarios.mail_relay_address("smtp")}",
    "MAIL_FROM=app@example.com",
    "SITE_URL=https://app.example",
    "TZ={time_zone}",
  ]
}

test "README.md's example takes a property from its listing to a sale" with scenarios, test_tabs {
  play(() => {
    tab = open_tab("/")
    sign_in_by_form(tab, "admin", "a-password")
    tab.click("List a property")
    tab.type("Name", "The Old Manse")
    tab.type("Address", "12 Chapel Lane")
    tab.click("Add a holder")
    tab.type("Name of holder 1", "Ann")
    tab.type("Email of holder 1", "ann@example.com")
    tab.click("List this property")

    open_manse_as(tab, "Olga")
    tab.type("Price in dollars", "380,000")
    tab.type("Closing date", "2040-06-30")
    tab.click("Send offer")

    open_manse_as(tab, "admin")
    tab.click("Choose Olga's offer")
    tab.click("Yes, choose it")
    expect tab.is_visible("Waiting for Ann") and not tab.screen().contains("Finalize")

    open_manse_as(tab, "Ann")
    tab.click("Match $380,000")
    tab.click("Yes, match it")

    open_manse_as(tab, "admin")
    tab.click("Finalize sale to Ann")
    tab.click("Yes, finalize")
    expect tab.is_visible("Sold to Ann")
  })
}

fn open_manse_as(tab: BrowserTab, name: Str) {
  tab.click("Sign out")
  if name == "admin" { sign_in_by_form(tab, name, "a-password") } else { join_by_form(tab, name) }
  tab.click(test_tabs.css(".property-card h3 a"))
}
