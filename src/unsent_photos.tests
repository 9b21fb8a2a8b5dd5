// A camera may have no other copy, so a photo that didn't arrive can be sent again, and is kept
// once.
import test_server
import test_tabs { BrowserTab, css }
import server/scenarios { wait }
import ./company { Company }
import ./inspection_page { start_visit, try_to_finish }
import ./main { play }
import ./people { invited }
import ./photos { one_pixel }
import ./reports
import ./inspection

with scenarios, test_tabs

const try_again = css(".uploads button", text: "Try again")

fn with_failed_door(firm: Company) -> BrowserTab {
  tab = start_visit(firm)
  tab.click("Fire door: Failed")
  tab
}

fn add_photo(tab: BrowserTab, bytes: [u8] = one_pixel()) {
  tab.add_file("a.gif", "image/gif", bytes)
  tab.type(css("input[type=file]"), "a.gif")
}

fn reported_photos(firm: Company) -> List<Text> {
  firm.mo.send(Server.reports.report(firm.depot, 2)).entries[0].photo_ids
}

test "a photo whose requests were lost for two minutes can be sent again" {
  play(() => {
    firm = Company.with_two_faults()
    tab = with_failed_door(firm)
    tab.set_network(:lost_request(test_server.every_time))
    add_photo(tab)
    wait(2m)
    tab.set_network(:ok)
    tab.click(try_again)
    try_to_finish(tab)
    expect reported_photos(firm).size == 1
  })
}

test "a photo whose replies were lost for two minutes doesn't hold up its visit" {
  play(() => {
    firm = Company.with_two_faults()
    tab = with_failed_door(firm)
    tab.set_network(:lost_reply(test_server.every_time))
    add_photo(tab)
    wait(2m)
    tab.set_network(:ok)
    try_to_finish(tab)
    expect reported_photos(firm).size == 1
  })
}

test "a photo that meets a takeover can be sent once the visit is hers again" {
  play(() => {
    (firm, (ian, _)) = (Company.with_two_faults(), invited("ian", :inspector))
    tab = with_failed_door(firm)
    tab.set_network(:offline)
    add_photo(tab)
    wait(5s)
    ian.send(Server.inspection.take_over(ian.send(Server.inspection.sheet(firm.depot)).walk))
    tab.set_network(:ok)
    wait(1m)
    expect ian.send(Server.inspection.sheet(firm.depot)).lines[0].photo_ids.is_empty()

    for control in ["Take over", "Take it over", try_again] { tab.click(control) }
    try_to_finish(tab)
    expect reported_photos(firm).size == 1
  })
}
