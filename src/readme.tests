// The example in README.md, step by step.
import test_tabs { css, open_tab }
import server/scenarios { checkpoint }
import ./main { play }
import ./helpers/accounts { mailed_code, sign_in_by_form }
import ./helpers/screens { finish }

test "a newcomer sees a fault come back" with scenarios, test_tabs {
  set_time_limit(2m)
  play(() => {
    (tab, since) = (open_tab("/"), checkpoint())
    sign_in_by_form(tab, "admin", "a-password")
    for control in ["Checklist", "Use the standard checklist", "Sites", "Add a site"] {
      tab.click(control)
    }

    tab.type("Name", "Depot")
    for control in ["Add site", "People", "Invite someone"] { tab.click(control) }
    tab.type("Their name", "Ivy")
    tab.type("Their email", "ivy@example.com")
    tab.type("Their role", "Inspector")
    tab.click("Invite")

    tab.visit("/reset#{mailed_code("ivy", since)}")
    tab.type("Password", "another long password")
    for control in ["Set password", "Sign in with it"] { tab.click(control) }
    sign_in_by_form(tab, "ivy", "another long password")

    tab.click(css(".site", showing: "Depot"))
    for (mark, heading, entry) in [
      ("Failed", "Failed", "Outside lights work · Outside Major New"),
      ("Passed", "Closed by this visit", "Outside lights work · Outside"),
      ("Failed", "Failed", "Outside lights work · Outside Major Returned"),
    ] {
      for control in ["Start a visit", "Outside lights work: {mark}"] { tab.click(control) }
      finish(tab)
      expect tab.texts(css("main h2, main li"))[..2] == [heading, entry]
      tab.click("Depot")
    }

    tab.click("Repeats")
    expect tab.texts(css(".score")) == ["1 setback in 3 visits"]
  })
}
