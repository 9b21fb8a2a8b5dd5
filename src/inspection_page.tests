// A visit, as an inspector makes it on the page.
import calls { Edit }
import test_server
import test_tabs { BrowserTab, css }
import server/scenarios { becomes_true, kill, start, wait }
import ./checklist { Wording }
import ./main { play }
import ./site_setup { SiteForm }
import ./helpers/accounts { invited, sign_in_by_form, signed_in }
import ./helpers/company { Company }
import ./helpers/screens { finish, start_visit, take_over }

with scenarios, test_tabs

fn is_pressed(tab: BrowserTab, button: Str) -> Bool {
  tab.attribute(button, "aria-pressed") == "true"
}

test "a visit opens with the claimed fixes, then the other faults, and then the rest" {
  play(() => {
    firm = Company()
    firm.visit(firm.depot, [(firm.alarm, :failed), (firm.fridge, :failed)])
    firm.fix(firm.fridge, "New seal")
    tab = start_visit(firm)
    expect tab.texts(css("main h2, main h3")) == [
      "Claimed fixes to check first",
      "Fridge",
      "Still open from earlier visits",
      "Alarm",
      "Hall",
      "Fire door",
    ]
    expect tab.has_text(css(".fix"), "New seal")
    expect tab.has_text(css("hgroup"), "Started Mar 1, 2027")

    tab.click("Fridge: Failed")
    tab.type("Note on Fridge", "Still warm")
    tab.click("Fire door: Failed")
    expect tab.is_visible("2 of 3 marked")
    tab.click("Finish visit")
    expect tab.has_text(
      css("dialog"),
      "0 passed, 2 failed, 0 not seen. 1 item with no mark will be",
    )
    tab.click("Finish")
    expect tab.address() == "/sites/{firm.depot}/visits/2"
    expect firm.fault(firm.fridge).is_failed_repair and firm.fault(firm.fridge).note == "Still warm"
    expect firm.fault(firm.alarm).label is :new
  })
}

test "an open fault's area only has a full stop if guidance follows it" {
  play(() => {
    firm = Company()
    guided = Edit.of(Wording { title: "Alarm" }, Wording { title: "Alarm", guidance: "Press it." })
    _ = firm.admin.send(Server.checklist.reword_item(firm.alarm, guided))
    firm.visit(firm.depot, [(firm.door, :failed), (firm.alarm, :failed)])
    expect start_visit(firm).texts(css(".line .titled"))
      == ["Fire door Hall", "Alarm Hall. Press it.", "Fridge"]
  })
}

test "a fix that arrives after the mark only counts if the item is marked again" {
  play(() => {
    firm = Company()
    firm.visit(firm.depot, [(firm.door, :failed)])
    tab = start_visit(firm)
    tab.click("Fire door: Failed")
    firm.fix(firm.door, "Oiled it")
    wait(2s)
    expect tab.has_text(css(".alert"), "came in after your mark")

    looks_again = each(true, false)
    if looks_again { tab.click("Fire door: Failed") }
    expect tab.is_visible(css(".alert")) != looks_again
    finish(tab)
    expect firm.fault(firm.door).is_failed_repair == looks_again
  })
}

test "marks and notes outlast a restart and a reload" {
  play(() => {
    tab = start_visit(Company())
    tab.click("Alarm: Failed")
    tab.type("Note on Alarm", "Silent")
    wait(3s)
    kill()
    start([])
    tab.reload()
    expect is_pressed(tab, "Alarm: Failed") and tab.value("Note on Alarm") == "Silent"
  })
}

test "with no signal, a note waits to be sent, and a mark that can't be saved goes back" {
  play(() => {
    firm = Company()
    tab = start_visit(firm)
    tab.click("Alarm: Failed")
    tab.set_network(:offline)
    tab.type("Note on Alarm", "Silent")
    tab.click("Fridge: Passed")
    expect is_pressed(tab, "Fridge: Passed") and tab.count(css(".line .alert")) == 0
    wait(1m)
    expect not is_pressed(tab, "Fridge: Passed")
    expect tab.has_text(css("body"), "The server can't be reached")

    tab.set_network(:ok)
    wait(1m)
    tab.click("Fridge: Passed")
    finish(tab)
    expect firm.fault(firm.alarm).note == "Silent"
  })
}

test "a note is saved even if the inspector leaves the screen straight after typing it" {
  play(() => {
    firm = Company()
    tab = start_visit(firm)
    tab.click("Alarm: Failed")
    tab.type("Note on Alarm", "Silent")
    tab.click("Depot")
    wait(1m)

    firm.visit(firm.depot, [])  // She finishes on another device.
    expect firm.fault(firm.alarm).note == "Silent"
  })
}

type Move = stay | go_to_the_site | go_to_the_faults | load_another_screen

fn make_move(tab: BrowserTab, move: Move) {
  match move {
    :stay => {}
    :go_to_the_site => tab.click("Depot")
    :go_to_the_faults => tab.click("Faults")
    :load_another_screen => tab.visit("/checklist")
  }
}

fn with_unsent_note(firm: Company) -> BrowserTab {
  tab = start_visit(firm)
  tab.click("Alarm: Failed")
  tab.set_network(:lost_request(test_server.every_time), only: "write_note")
  tab.type("Note on Alarm", "Silent")
  wait(5s)
  tab
}

test "an unsent note is saved from whichever screen is open" {
  play(() => {
    firm = Company()
    tab = with_unsent_note(firm)
    make_move(tab, each(Move.all))
    tab.set_network(:ok)
    wait(2m)

    firm.visit(firm.depot, [])
    expect firm.fault(firm.alarm).note == "Silent"
  })
}

test "a note that misses its visit is quoted to the inspector on whichever screen is open" {
  play(() => {
    firm = Company()
    tab = with_unsent_note(firm)
    make_move(tab, each(Move.all))
    firm.visit(firm.depot, [])
    tab.set_network(:ok)
    wait(2m)
    expect tab.screen().contains("Silent")
  })
}

test "an unsent note isn't shown to the next person who signs in on that device" {
  play(() => {
    firm = Company()
    tab = with_unsent_note(firm)
    tab.click("Account menu")
    tab.click("Sign out")
    tab.set_network(:ok)
    sign_in_by_form(tab, "mo", "a-password")
    wait(2m)
    expect tab.is_visible("Your sites") and not tab.screen().contains("Silent")
  })
}

test "a visit is finished once, even if the reply is lost" {
  play(() => {
    firm = Company()
    tab = start_visit(firm)
    tab.click("Alarm: Failed")
    tab.set_network(each(:lost_reply(1), :repeat(5s)))
    finish(tab)
    wait(45s)
    expect firm.fault(firm.alarm).trail.size == 1
    expect tab.address() == "/sites/{firm.depot}/visits/1"
  })
}

test "a colleague takes a visit over and discards it" {
  play(() => {
    firm = Company()
    ivy = start_visit(firm)
    ian = invited("ian", :inspector).0.open_tab("/sites/{firm.depot}")
    ian.click("Open the visit")
    expect ian.is_disabled("Alarm: Passed")
    take_over(ian)
    expect becomes_true(5s, () => ivy.is_visible("ian is making this visit."))

    ian.click("Discard")
    ian.click("Discard it")
    expect ian.is_enabled("Start a visit")
    expect not firm.mo.open_tab("/sites/{firm.depot}").is_visible("Start a visit")
  })
}

test "a visit can be made on a phone or a tablet" {
  set_time_limit(2m)
  play(() => {
    firm = Company()
    tab = start_visit(firm)
    tab.click("Fire door: Failed")
    for width in [360, 768, 769, 900] {
      tab.resize(width, 420)
      expect not tab.overflows_horizontally(css("html"))
      tab.point_at("Finish visit", 20.0, 28.0)  // This fails if the navigation covers the button.
    }
  })
}

test "no notice covers the bar's count or its buttons" {
  set_time_limit(2m)
  play(() => {
    tab = start_visit(Company())
    tab.set_network(:offline)
    for title in ["Fire door", "Alarm", "Fridge"] { tab.click("{title}: Failed") }
    wait(10s)
    expect_clear_bar(tab, "Waiting for the server")
    wait(1m)
    expect_clear_bar(tab, "The server can't be reached")
    tab.click("Finish visit")
    expect_clear_bar(tab, "Mark these again")
  })
}

fn expect_clear_bar(tab: BrowserTab, notice: Str) {
  expect tab.has_text(css("body"), notice)

  // Notices that don't fit their box are scrolled inside it, so there it's the box that counts.
  notices = css(".notices, :is([role=alert], [role=status]):not(.notices *)")
  for (width, height) in [(360, 420), (390, 800), (1280, 800)] {
    tab.resize(width, height)
    for part in [css(".finish-bar strong"), "Discard", "Finish visit"] {
      box = tab.bounding_box(part)
      expect box.y + box.height <= F64(height)
      expect not tab.bounding_boxes(notices).any(it => it.overlaps(box))
      tab.point_at(part, 20.0, 10.0)  // This fails if anything covers it.
    }
  }
}

test "a notice doesn't move the inspector from her place in a long visit" {
  set_time_limit(2m)
  play(() => {
    firm = Company()
    for number in 0..20 {
      _ = firm.admin.send(Server.checklist.add_item(firm.hall, "Lamp {number}"))
    }

    tab = start_visit(firm)
    tab.resize(390, 800)
    tab.set_network(:offline)
    tab.click("Fire door: Passed")
    place = tab.bounding_box("Fire door: Passed").y
    wait(1m)
    expect tab.has_text(css(".finish-bar"), "The server can't be reached")
    expect tab.bounding_box("Fire door: Passed").y == place
  })
}

test "a visit can't be started while there's nothing to check" {
  play(() => {
    wharf = signed_in("admin").send(Server.site_setup.add(SiteForm { name: "Wharf" }))
    tab = invited("ivy", :inspector).0.open_tab("/sites/{wharf}")
    tab.click("Start a visit")
    expect tab.is_visible("There's nothing to check here yet. Ask an admin to write the checklist.")
    expect tab.texts(css("main .status")) == ["Never inspected"] and tab.is_enabled("Start a visit")
  })
}
