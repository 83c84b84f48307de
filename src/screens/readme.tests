// The example in README.md, step by step.
import test_tabs { css, open_tab, role }
import server/scenarios { wait }
import ../account { sign_in_by_form }
import ../main { play }

with scenarios, test_tabs

test "an admin goes from an empty river to two reports, and the jam that they mark" {
  set_time_limit(120s)
  play(() => {
    tab = open_tab("/")
    tab.click("Sign in")
    sign_in_by_form(tab, "admin", "a-password")

    tab.click("Points")
    for (name, mile) in [("Kalskag", "30"), ("Tuluksak", "90")] {
      tab.click("Add a point")
      tab.type("Name", name)
      tab.type("River mile", mile)
      tab.click("Add")
    }

    for name in ["Kalskag", "Tuluksak"] {
      tab.type("Observers at {name}", "Admin")
      tab.click(role(:option, "Admin (admin@example.com)"))
      tab.press("escape")
    }

    tab.click("Report")
    for (name, ice, water) in [("Kalskag", "Moving", "Rising"), ("Tuluksak", "Solid", "Falling")] {
      for choice in [name, ice, water, "Send report"] { tab.click(choice) }
      expect tab.is_visible("Sent: ice {ice.lower_ascii()}, water {water.lower_ascii()}.")
      wait(1s)
    }

    tab.click("River")
    expect tab.texts(css(".jam-card :is(.kind, h2, .settlements > div)")) == [
      "Possible jam",
      "Between Kalskag and Tuluksak",
      "Just above Kalskag Water may back up.",
      "Just below Tuluksak A surge may come if it lets go.",
    ]
  })
}
