// What earlier releases saved still opens.
import test_tabs { css }
import server/scenarios { checkpoint }
import ./inspection
import ./sites
import ./helpers/accounts { signed_in }
import ./helpers/company { wait_until_march }
import ./helpers/inspecting { seen_marks }
import ./helpers/mailbox { mails }
import ./helpers/old_stores { before_rechecks, before_severities, play_on_old }
import ./helpers/screens { finish }

with scenarios, test_tabs

test "older failures count as Major, and are chased, though their visits send no mail" {
  play_on_old(before_severities, () => {
    since = checkpoint()
    tab = signed_in("mo").open_tab("/")
    tab.click(css(".site"))
    expect tab.texts(css(".fault h3, .fault .badges, .urgency"))
      == ["Alarm", "Lingering", "Major Late Deadline Feb 8, 2027, 9:00 AM"]
    tab.click("Alarm")
    expect tab.texts(css(".entries .severity")) == ["Major", "Major"]
    tab.close()

    wait_until_march(2, "06:59")
    expect mails(since).is_empty()
    wait_until_march(2, "07:00")
    expect mails(since) == ["admin: Alarm", "mo: Alarm"]
  })
}

test "a failure in a visit that was under way is Major too, until it's rerated" {
  play_on_old(before_severities, () => {
    ivy = signed_in("ivy")
    mill = copy ivy.send(Server.sites.list())[1].id
    sheet = ivy.send(Server.inspection.sheet(mill))
    expect sheet.lines[0].rating == :major
    ivy.send(Server.inspection.rate(sheet.lines[0].stop.item_id, sheet.walk, :critical))
    _ = ivy.send(Server.inspection.finish(sheet.walk, seen_marks(ivy, mill)))
    expect ivy.send(Server.sites.detail(mill)).faults[0].severity is :critical
  })
}

test "every visit from before rechecks is a full one, even if it's still under way" {
  play_on_old(before_rechecks, () => {
    wait_until_march(5, "09:00")
    tab = signed_in("ivy").open_tab("/")
    tab.click(css(".site", showing: "ivy has started a visit"))
    tab.click("Open the visit")
    expect tab.texts(css("main :is(h1, h3)")) == ["Visit 2", "Fire door", "Alarm", "Fridge"]
    tab.click("Fire door: Passed")
    finish(tab)
    expect tab.texts(css("h1")) == ["Visit 2"]

    tab.click("Depot")
    expect tab.texts(css("main .status")) == ["Next visit by Apr 4, 2027"]
    tab.click("Visits")
    expect tab.texts(css(".row-link")) == ["Visit 2", "Visit 1"]
  })
}
