import test_tabs { css, open_tab }
import server/scenarios { wait }
import ./account { sign_in_by_form }
import ./company { Company }
import ./main { play }
import ./people { invited }

test "a manager signs in to no sites, and a sign-out clears every tab" with scenarios, test_tabs {
  play(() => {
    (_, tab) = (invited("mo"), open_tab("/"))
    sign_in_by_form(tab, "mo", "a-password")
    expect tab.has_text(css("main"), "No sites yet")
    other_tab = open_tab("/")
    other_tab.click("Account menu")
    other_tab.click("Sign out")
    expect tab.is_visible("Sign in")
  })
}

test "the totals add up the sites that the person may see, unless they're archived"
    with scenarios, test_tabs {
  play(() => {
    firm = Company()
    firm.visit(firm.depot, [(firm.door, :failed), (firm.alarm, :failed), (firm.fridge, :failed)])
    firm.visit(firm.depot, [(firm.alarm, :passed)])
    firm.fix(firm.door, "Oiled it")
    firm.visit(firm.depot, [(firm.door, :failed), (firm.alarm, :failed), (firm.fridge, :failed)])
    firm.fix(firm.alarm, "New battery")
    firm.fix(firm.fridge, "New seal")
    firm.visit(firm.mill, [(firm.door, :failed), (firm.alarm, :failed), (firm.fridge, :failed)])

    (office, mo) = (firm.admin.open_tab("/"), firm.mo.open_tab("/"))
    figures = css(".totals dt + dd")
    expect office.texts(figures) == ["3", "2", "1", "2"]
      and office.is_visible("With 1 failed repair")
    expect office.texts(css(".site .badge"))
      == ["1 returned", "2 lingering", "2 fixes to check", "3 new"]
    expect mo.texts(figures) == ["0", "2", "1", "2"] and mo.texts(css(".site h2")) == ["Depot"]

    firm.visit(firm.depot, [(firm.alarm, :passed)])
    wait(1s)
    expect mo.texts(figures) == ["0", "2", "0", "1"] and mo.is_visible("With 1 failed repair")

    firm.change_site(firm.depot, site => { site.is_archived = true })
    wait(1s)
    expect office.texts(figures) == ["3", "0", "0", "0"]
    expect office.texts(css(".archived a")) == ["Depot"]
  })
}

test "sites are listed as they fall due, and are overdue from the next day"
    with scenarios, test_tabs {
  play(() => {
    firm = Company()
    firm.change_site(firm.mill, site => { site.days_between_visits = 2 })
    firm.visit(firm.depot, [(firm.door, :passed)])
    expect cards(firm)
      == ["Mill Never inspected", "Depot No open faults Next visit by Mar 31, 2027"]

    firm.visit(firm.mill, [(firm.door, :passed)])
    wait(50h)
    expect cards(firm)[0] == "Mill No open faults Next visit by Mar 3, 2027"
    wait(24h)
    expect cards(firm)[0] == "Mill No open faults Visit overdue since Mar 3, 2027"
    _ = firm.begin_visit(firm.mill, [(firm.door, :failed)])
    expect cards(firm)[0] == "Mill No open faults ivy has started a visit"
  })
}

fn cards(firm: Company) -> List<Text> {
  tab = firm.ivy.open_tab("/")
  texts = tab.texts(css(".site"))
  tab.close()
  texts
}
