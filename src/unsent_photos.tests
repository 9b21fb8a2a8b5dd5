// A camera may have no other copy, so a photo that didn't arrive can be sent again, and is kept
// once.
import test_server
import test_tabs { BrowserTab, css }
import server/scenarios { kill, set_disk_fault, start, wait }
import ./inspection
import ./main { play }
import ./people
import ./photos
import ./reports
import ./helpers/accounts { id_of, invited, sign_in_by_form }
import ./helpers/company { Company }
import ./helpers/inspecting { one_pixel, upload }
import ./helpers/screens { add_photo, finish, start_visit, take_over, try_to_finish }

with scenarios, test_tabs

const try_again = css(".uploads button", text: "Try again")

fn start_and_fail_door(firm: Company) -> BrowserTab {
  tab = start_visit(firm)
  tab.click("Fire door: Failed")
  tab
}

fn reported_photos(firm: Company) -> List<Text> {
  firm.mo.send(Server.reports.report(firm.depot, 2)).entries[0].photo_ids
}

test "a photo whose requests were lost for two minutes can be sent again" {
  play(() => {
    firm = Company.with_two_faults()
    tab = start_and_fail_door(firm)
    tab.set_network(:lost_request(test_server.every_time))
    add_photo(tab)
    wait(2m)
    tab.set_network(:ok)
    tab.click(try_again)
    try_to_finish(tab)
    expect reported_photos(firm).size == 1
  })
}

test "a photo whose replies were lost for two minutes doesn't hold up its visit" {
  play(() => {
    firm = Company.with_two_faults()
    tab = start_and_fail_door(firm)
    tab.set_network(:lost_reply(test_server.every_time))
    add_photo(tab)
    wait(2m)
    tab.set_network(:ok)
    try_to_finish(tab)
    expect reported_photos(firm).size == 1
  })
}

test "a photo that meets a takeover can be sent once the visit is hers again" {
  play(() => {
    (firm, (ian, _)) = (Company.with_two_faults(), invited("ian", :inspector))
    tab = start_and_fail_door(firm)
    tab.set_network(:offline)
    add_photo(tab)
    wait(5s)
    ian.send(Server.inspection.take_over(ian.send(Server.inspection.sheet(firm.depot)).walk))
    tab.set_network(:ok)
    wait(1m)
    expect ian.send(Server.inspection.sheet(firm.depot)).lines[0].photo_ids.is_empty()

    take_over(tab)
    tab.click(try_again)
    try_to_finish(tab)
    expect reported_photos(firm).size == 1
  })
}

type Mishap =
  | no_signal
  | lost_requests
  | lost_replies
  | late_request
  | server_down
  | full_disk
  | takeover
  | archived_site
  | other_role
  | ended_session
  | six_photos

// The tab starts with no signal, and comes back to the mishap. That's put right after `meanwhile`.
fn during(mishap: Mishap, firm: Company, tab: BrowserTab, meanwhile: fn()) {
  sheet = firm.ivy.send(Server.inspection.sheet(firm.depot))
  ivy_id = id_of(firm.admin, "ivy")
  var network = test_server.NetworkMode.ok
  match mishap {
    :no_signal => network = :offline
    :lost_requests => network = :lost_request(test_server.every_time)
    :lost_replies => network = :lost_reply(test_server.every_time)
    :late_request => network = :late_request(10m)
    :server_down => kill()
    :full_disk => set_disk_fault(:full)
    :takeover => invited("ian", :inspector).0.send(Server.inspection.take_over(sheet.walk))
    :archived_site => firm.change_site(firm.depot, site => { site.is_archived = true })
    :other_role => firm.set_role(ivy_id, :admin)
    :ended_session => firm.admin.send(Server.people.set_disabled(ivy_id, true))
    :six_photos => for number in 0..6 {
      firm.ivy.send(Server.photos.add(sheet.walk, firm.door, upload(one_pixel() + [u8(number)])))
    }
  }

  tab.set_network(
    network,
    only: if mishap is :lost_requests | :lost_replies { "/_calls/" } else { "" },
  )
  meanwhile()
  match mishap {
    :no_signal | :lost_requests | :lost_replies | :late_request => tab.set_network(:ok)
    :server_down => start([])
    :full_disk => set_disk_fault(:ok)
    :takeover => take_over(tab)
    :archived_site => firm.change_site(firm.depot, site => { site.is_archived = false })
    :other_role => firm.set_role(ivy_id, :inspector)
    :ended_session => {
      firm.admin.send(Server.people.set_disabled(ivy_id, false))
      sign_in_by_form(tab, "ivy", "a-password")
    }
    :six_photos => for control in ["Photo 1 of Fire door", "Remove photo"] { tab.click(control) }
  }
}

test "whatever stops a photo, she can send it once that's over, and it's kept once" {
  set_time_limit(10m)
  play(() => {
    (mishap, is_impatient) = (each(Mishap.all), each(false, true))
    firm = Company.with_two_faults()
    tab = start_and_fail_door(firm)
    tab.set_network(:offline)
    add_photo(tab)
    during(mishap, firm, tab, () => {
      wait(2m)
      if is_impatient and tab.is_visible(try_again) {
        tab.click(try_again)
        wait(2m)
      }
    })

    wait(1m)
    if tab.is_visible(try_again) { tab.click(try_again) }
    wait(10m)
    try_to_finish(tab)
    pictures = reported_photos(firm).map(id => firm.mo.get("/photos/{firm.depot}/{id}").bytes())
    expect pictures.count(picture => picture == one_pixel()) == 1
  })
}

test "a file that isn't a picture, or is too large, can only be removed" {
  set_time_limit(2m)
  play(() => {
    tab = start_and_fail_door(Company())
    is_large = each(false, true)
    add_photo(
      tab,
      if is_large { one_pixel() + List.filled(12_000_000, u8(0)) } else { "text".bytes },
    )
    wait(5s)
    expect tab.has_text(css(".uploads"), if is_large { "is too large" } else { "Choose a JPEG" })
    expect tab.texts(css(".uploads button")) == ["Remove"]
  })
}

test "a photo that shows up ahead of its reply is taken as sent, and stops no other" {
  play(() => {
    firm = Company.with_two_faults()
    tab = start_and_fail_door(firm)
    tab.set_network(each(:late_reply(8s), :late_request(8s), :lost_reply(test_server.every_time)))
    add_photo(tab)
    add_photo(tab, one_pixel() + [1])
    wait(each(5s, 2m))
    tab.set_network(:ok)
    wait(30s)
    expect tab.count(css(".photos img")) == 2 and tab.count(css(".uploads li, [role=alert]")) == 0
    try_to_finish(tab)
    expect reported_photos(firm).size == 2
  })
}

test "several unsent photos are each kept once, beside a new one, even a day later" {
  set_time_limit(5m)
  play(() => {
    firm = Company.with_two_faults()
    tab = start_and_fail_door(firm)
    tab.set_network(
      each(:lost_request(test_server.every_time), :lost_reply(test_server.every_time))
    )
    for number in [u8(0), 1] { add_photo(tab, one_pixel() + [number]) }
    wait(each(2m, 25h))
    tab.set_network(:ok)
    add_photo(tab, one_pixel() + [2])
    for _ in 0..tab.count(try_again) {
      tab.click(css(".uploads li:first-child button", text: "Try again"))
    }

    try_to_finish(tab)
    pictures = reported_photos(firm).map(id => firm.mo.get("/photos/{firm.depot}/{id}").bytes())
    expect pictures.map(bytes => bytes.last() else never).sorted() == [0, 1, 2]
  })
}

test "a visit isn't finished ahead of a photo that's still being sent" {
  play(() => {
    firm = Company()
    _ = firm.begin_visit(firm.depot, [(firm.door, :failed)])
    tab = firm.ivy.open_tab("/sites/{firm.depot}/inspect")
    tab.set_network(:lost_request(2))
    add_photo(tab)
    tab.click("Finish visit")
    expect tab.has_text(css("body"), "A photo hasn't been sent yet.")

    wait(30s)
    finish(tab)
    expect firm.fault(firm.door).photo_ids.size == 1
  })
}

test "a photo that was refused at one site doesn't stop a visit to another" {
  play(() => {
    firm = Company()
    tab = start_visit(firm)
    tab.click("Fire door: Failed")
    add_photo(tab, "not a picture".bytes)

    tab.click("Sites")
    tab.click(css("a.site", showing: "Mill"))
    for control in ["Start a visit", "Fire door: Passed"] { tab.click(control) }
    try_to_finish(tab)
    expect tab.address() == "/sites/{firm.mill}/visits/1"
  })
}

type NextStep = nothing | passes_it | starts_over | goes_to_the_mill

test "an unsent photo holds up its own visit alone, and can always be removed there" {
  set_time_limit(2m)
  play(() => {
    firm = Company()
    tab = start_visit(firm)
    if each(true, false) {
      fail_door_with_no_signal(tab)
    } else {
      tab.click("Fire door: Failed")
      add_photo(tab, "not a picture".bytes)
    }

    next_step = each(NextStep.all)
    match next_step {
      :nothing => {}
      :passes_it => tab.click("Fire door: Passed")
      :starts_over => for control in ["Discard", "Discard it", "Start a visit"] {
        tab.click(control)
      }
      :goes_to_the_mill => {
        tab.click("Sites")
        tab.click(css("a.site", showing: "Mill"))
        tab.click("Start a visit")
      }
    }

    if next_step is :nothing | :passes_it {
      tab.click("Finish visit")
      expect tab.count(css("dialog")) == 0
      tab.click("Remove")
    }

    tab.click("Fire door: Failed")
    expect tab.count(css(".uploads li")) == 0
    try_to_finish(tab)
    expect tab.address().ends_with("/visits/1")
  })
}

test "a photo that was taken with no signal is kept once it's tried again" {
  set_time_limit(2m)
  play(() => {
    firm = Company()
    tab = start_visit(firm)
    fail_door_with_no_signal(tab)
    if each(true, false) {
      // She does this ahead of her mark, which was lost too.
      tab.click(try_again)
      expect tab.has_text(css(".uploads"), "Mark this item first.")
    }

    tab.click("Fire door: Failed")
    tab.click(try_again)
    try_to_finish(tab)
    expect firm.fault(firm.door).photo_ids.size == 1
  })
}

// The signal is back only after the page has given up on both the mark and the photo.
fn fail_door_with_no_signal(tab: BrowserTab) {
  tab.set_network(:offline)
  tab.click("Fire door: Failed")
  add_photo(tab)
  wait(2m)
  tab.set_network(:ok)
  wait(30s)
}

test "an unsent photo is still there after she has been to other screens" {
  play(() => {
    firm = Company.with_two_faults()
    tab = start_and_fail_door(firm)
    tab.set_network(:offline)
    add_photo(tab)
    wait(2m)
    tab.set_network(:ok)
    for control in ["Sites", css("a.site", showing: "Depot"), "Open the visit"] {
      tab.click(control)
    }

    expect tab.texts(css(".uploads button")) == ["Try again", "Remove"]
    tab.click(try_again)
    finish(tab)
    expect reported_photos(firm).size == 1
  })
}
