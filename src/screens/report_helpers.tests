// What the scenes of the report form share.
import test_server { NetworkMode }
import test_tabs { BrowserTab, css, open_tab }
import server/scenarios { wait }
import ../helpers { TestRiver }

// The form of an observer who has just these points, on a new river.
pub fn open_form(assigned_to: [Str]) -> BrowserTab {
  TestRiver().observer("ann", assigned_to).0.open_tab("/report")
}

pub fn fill_in(tab: BrowserTab) {
  tab.click("Moving")
  tab.click("Rising")
}

pub const lost_requests: NetworkMode = :lost_request(test_server.every_time)
pub const lost_replies: NetworkMode = :lost_reply(test_server.every_time)

// Presses Send on a network that's like this from now on, or else just for the time that's given.
pub fn send_over(tab: BrowserTab, network: NetworkMode, lasting: Duration? = none) {
  tab.set_network(network)
  tab.click("Send report")
  wait(lasting else return)
  tab.set_network(:ok)
}

// The log's rows as a visitor reads them, starting with the latest sighting.
pub fn logged() -> List<Text> {
  open_tab("/log", browser: "visitor").texts(css("tbody tr:has(.seen)"))
}
