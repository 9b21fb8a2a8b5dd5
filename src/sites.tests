import test_tabs { css, open_tab }
import server/scenarios
import ./account { sign_in_by_form }
import ./main { play }
import ./people { invited }

test "a manager signs in to no sites, and a sign-out clears every tab" with scenarios, test_tabs {
  play(() => {
    (_, tab) = (invited("mo"), open_tab("/"))
    sign_in_by_form(tab, "mo", "a-password")
    expect tab.has_text(css("main"), "No sites yet")
    other_tab = open_tab("/")
    other_tab.click("Account menu")
    other_tab.click("Sign out")
    expect tab.is_visible("Sign in")
  })
}
