// Scenes run the real main on a simulated network, disk and clock.
import test_tabs { css, open_tab }
import server/scenarios { becomes_true }

// `joined` and `signed_in` are here so that stet eval has them.
import ./helpers/accounts { join_by_form, joined, sign_in_by_form, signed_in }
import ./helpers/pages { figures, type_stamp }

// Starts the server, with an admin and a simulated mail relay, and runs a scene.
pub fn play(scene: fn()) {
  settings: [Str] = [
    "ADMIN_EMAIL=admin@example.com",
    "ADMIN_PASSWORD=a-password",
    "SMTP={scenarios.mail_relay_address("smtp")}",
    "MAIL_FROM=app@example.com",
    "SITE_URL=https://app.example",
  ]

  scenarios.run(main, settings: settings, scene)
}

test "README.md's example leads from an empty folder to a certificate" with scenarios, test_tabs {
  set_time_limit(2m)
  play(() => {
    (desk, home) = (open_tab("/"), open_tab("/", browser: "private"))
    sign_in_by_form(desk, "admin", "a-password")
    desk.click("Paths")
    desk.click("Load the main Caminos")

    join_by_form(home, "Ana")
    home.type("Name of a new walk", "Spring")
    home.click("Start")
    for i, town in ["Sarria", "Palas de Rei", "Melide"] {
      home.type("Date", "2026-05-0{i + 1}")
      type_stamp(home, town)
    }

    expect figures(home) == ["61.4 km", "3", "3", "1"]
    home.click("Send to the desk")

    desk.click(css("nav a[href='/desk']"))
    for button in ["Ana", "Count May 2", "Grant 61.4 km", "Grant it"] { desk.click(button) }
    for tab in [copy desk, copy home] {
      expect becomes_true(15s, () => tab.is_visible("Open the certificate"))
      tab.click("Open the certificate")
      expect tab.texts(css(".walker, .distance, .extent, .parchment footer p"))[..4] == [
        "Ana",
        "61.4 km",
        "setting out from Sarria on May 1, 2026, and reaching Melide on May 3, 2026.",
        "No. 00001",
      ]
    }
  })
}
