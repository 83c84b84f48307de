import test_tabs { css, open_tab }
import server/scenarios { start }
import ../account { sign_in_by_form }
import ../follows
import ../helpers { TestRiver }
import ../main { play }
import ../people { invited }

with scenarios, test_tabs

test "a visitor signs in at a settlement, follows it, finds it in their account, and stops" {
  set_time_limit(120s)
  play(() => {
    (river, (ann, _)) = (TestRiver(), invited("ann"))
    ann.send(Server.follows.start(river.id("Bethel")))
    tab = open_tab("/at/{river.id("Tuluksak")}")
    expect tab.texts(css(".follow button")) == ["Sign in to follow"]
    tab.click("Sign in to follow")
    sign_in_by_form(tab, "ann", "a-password")
    tab.click("Follow")
    expect tab.texts(css(".follow button")) == ["Stop following"]

    tab.click("ann")
    expect tab.texts(css(".followed li")) == ["Tuluksak", "Bethel"]
    tab.click("Tuluksak")
    tab.click("Stop following")
    expect tab.texts(css(".follow button")) == ["Follow"]
    tab.click("ann")
    expect tab.texts(css(".followed li")) == ["Bethel"]
  })
}

test "a lookout has nothing to press, and a new account follows nothing" {
  play(() => {
    river = TestRiver()
    tab = river.cora.open_tab("/at/{river.id("Bluff")}")
    expect tab.is_visible("Lookout at mile 50") and tab.count(css(".follow")) == 0
    tab.click("cora")
    expect tab.texts(css(".followed :is(p, li)"))
      == ["None. To be emailed about a settlement, open its screen and press Follow."]
  })
}

test "without mail settings, the screen says why following is refused" {
  play(() => {
    river = TestRiver()
    start(["SMTP="])
    tab = river.cora.open_tab("/at/{river.id("Aniak")}")
    tab.click("Follow")
    expect tab.screen().contains("This site can't send email yet.")
    expect tab.texts(css(".follow button")) == ["Follow"]
  })
}
