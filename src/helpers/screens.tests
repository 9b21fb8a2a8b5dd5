// Opening the screens, working them and reading them.
import test_tabs { BrowserTab, css, open_blank_tab, role }
import server/scenarios { wait }
import ./accounts { sign_in_by_form }
import ./company { Company }

pub fn start_visit(firm: Company) -> BrowserTab {
  tab = firm.ivy.open_tab("/sites/{firm.depot}")
  tab.click("Start a visit")
  tab
}

pub fn try_to_finish(tab: BrowserTab) {
  tab.click(css(".finish-bar .primary"))
  if tab.is_visible(role(:button, "Finish")) { tab.click("Finish") }
}

pub fn badges(tab: BrowserTab) -> List<Text> {
  wait(1s)  // The page follows other people's changes.
  tab.texts(css(".badges"))
}

pub fn mos_tab_in(zone: Str) -> BrowserTab {
  tab = open_blank_tab()
  tab.set_time_zone(zone)
  tab.visit("/")
  sign_in_by_form(tab, "mo", "a-password")
  tab
}

pub fn has_warning(tab: BrowserTab) -> Bool {
  expect tab.is_visible("Finish visit")
  tab.count(css(".line .alert")) > 0 or tab.screen().contains("isn't saved")
}
