// Opening the screens, working them and reading them.
import test_tabs { BrowserTab, css, open_blank_tab, role }
import server/scenarios { wait }
import ../../share/visit_kind { VisitKind }
import ./accounts { sign_in_by_form }
import ./company { Company }
import ./inspecting { one_pixel }

pub fn mos_tab_in(zone: Str) -> BrowserTab {
  tab = open_blank_tab()
  tab.set_time_zone(zone)
  tab.visit("/")
  sign_in_by_form(tab, "mo", "a-password")
  tab
}

pub fn badges(tab: BrowserTab) -> List<Text> {
  wait(1s)  // The page follows other people's changes.
  tab.texts(css(".badges"))
}

// ## A visit that's under way

// Ivy starts one at the depot.
pub fn start_visit(firm: Company) -> BrowserTab {
  tab = firm.ivy.open_tab("/sites/{firm.depot}")
  tab.click("Start a visit")
  tab
}

pub fn take_over(tab: BrowserTab) {
  for control in ["Take over", "Take it over"] { tab.click(control) }
}

// Only one line may be offering to take a photo.
pub fn add_photo(tab: BrowserTab, bytes: [u8] = one_pixel(), name: Str = "a.gif") {
  tab.add_file(name, "image/gif", bytes)
  tab.type(css("input[type=file]"), name)
}

// This fails the test unless the page asks to confirm that kind of visit.
pub fn finish(tab: BrowserTab, kind: VisitKind = :full) {
  tab.click("Finish {kind.noun}")
  expect tab.has_text(css("dialog"), "Finish this {kind.noun}?")
  tab.click("Finish")
}

// This is for a visit of either kind that the page may refuse to finish.
pub fn try_to_finish(tab: BrowserTab) {
  tab.click(css(".finish-bar .primary"))
  if tab.is_visible(role(:button, "Finish")) { tab.click("Finish") }
}

// What the bar says about saving.
pub fn bar(tab: BrowserTab) -> List<Text> { tab.texts(css(".finish-bar small")) }

// The titles of the lines that have a warning.
pub fn flagged_lines(tab: BrowserTab) -> List<Text> { tab.texts(css(".line:has(.alert) h3")) }

pub fn has_warning(tab: BrowserTab) -> Bool {
  expect tab.is_visible("Finish visit")
  tab.count(css(".line .alert")) > 0 or tab.screen().contains("isn't saved")
}

// The rating that each failed line shows.
pub fn ratings(tab: BrowserTab) -> List<Text> { tab.texts(css(".ratings [aria-pressed=true]")) }
