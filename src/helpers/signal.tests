// What can befall an inspector's signal, and her tab, while she marks.
import test_server
import test_tabs { BrowserTab }
import server/scenarios { wait }
import ./accounts { sign_in_by_form }
import ./company { Company }
import ./screens { start_visit }

pub type Coverage = good | no_signal | loses_replies
pub type Sequel = nothing | reloads | opens_a_new_tab | opens_a_second_tab | signs_out_and_in

// Returns the tab that she carries on in.
pub fn tab_after(sequel: Sequel, firm: Company, tab: BrowserTab) -> BrowserTab {
  address = tab.address()
  match sequel {
    :nothing => return tab
    :reloads => tab.reload()
    :opens_a_new_tab | :opens_a_second_tab => {
      if sequel is :opens_a_new_tab { tab.close() }
      new_tab = firm.ivy.open_tab(address)
      new_tab.set_network(:ok)
      return new_tab
    }
    :signs_out_and_in => switch_to("ivy", tab)
  }

  tab.set_network(:ok)
  tab
}

// Signs out, and has this person sign in and open the same screen.
pub fn switch_to(name: Str, tab: BrowserTab) {
  address = tab.address()
  tab.click("Account menu")
  tab.click("Sign out")
  wait(1m)
  tab.set_network(:ok)
  sign_in_by_form(tab, name, "a-password")
  tab.visit(address)
}

pub fn set_coverage(tab: BrowserTab, coverage: Coverage) {
  match coverage {
    :good => tab.set_network(:ok)
    :no_signal => tab.set_network(:offline)
    :loses_replies => tab.set_network(:lost_reply(test_server.every_time), optional: true)
  }
}

pub fn reload_after_the_outage(tab: BrowserTab) {
  wait(2m)
  tab.set_network(:ok)
  tab.reload()
}

// Ivy passes the door, loses her signal, and taps Failed.
pub fn take_back_a_pass(firm: Company) -> BrowserTab {
  tab = start_visit(firm)
  tab.click("Fire door: Passed")
  tab.set_network(:offline)
  tab.click("Fire door: Failed")
  tab
}
