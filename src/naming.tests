import calls { Edit }
import test_tabs { css }
import server/scenarios
import ./checklist { Wording }
import ./main { play }
import ./site_setup { SiteForm }
import ./sites
import ./state
import ./helpers/accounts { signed_in }
import ./helpers/company { Company }
import ./helpers/old_stores { play_on_old, with_twins }

with scenarios, test_tabs

// ## Which names are the same

table Gap     | text: Str {
  space       | " "
  two_spaces  | "  "
  tab         | "\t"
  line_break  | "\r\n"
  no_break    | "\u{a0}"
  narrow      | "\u{202f}"
  thin        | "\u{2009}"
  ideographic | "\u{3000}"
  mixed       | " \u{a0} "
}

type Word = fire | door | firedoor

// A word, and what follows it.
data Part { word: Word, is_capitals: Bool, gap: Gap }

fn spell(parts: [Part]) -> Text {
  parts
    .map(part => {
      "{if part.is_capitals { part.word.name.upper_ascii() } else { part.word.name }}{part.gap.text}"
    })
    .join("")
}

fn has_same_words(a: [Part], b: [Part]) -> Bool { a.map(it => it.word) == b.map(it => it.word) }

test "two names are the same just if they have the same words in the same order" (
  a: List<Part>,
  b: List<Part>,
) {
  expect (key(spell(a)) == key(spell(b))) == has_same_words(a, b)
}

test "no spacing or case of its words makes a name another" (parts: List<Part>, lead: Gap) {
  expect key("{lead.text}{spell(parts)}") == key(parts.map(it => it.word.name).join(" "))
}

expect key("Firedoor") != key("Fire door")

// ## Adding and renaming

const was_retired = "That item was retired. Restore it to keep its history."
const item_is_taken = "This area already has that item."
const area_is_taken = "Another area has that name."
const site_is_taken = "Another site has that name."

fn rewording(from: Wording, to: state.Title) -> Edit<Wording> {
  Edit.of(from, Wording { ..from, title: to })
}

test "an item can't be added twice, which would split its history" {
  play(() => {
    firm = Company()
    twin = Server.checklist.add_item(firm.hall, "fire DOOR")
    expect firm.admin.send(twin) fails e and e.message == "This area already has that item."
    firm.admin.send(Server.checklist.set_retired(firm.door, true))
    expect firm.admin.send(twin) fails e and e.message.contains("Restore it")
    expect firm.admin.send(Server.checklist.add_area("hall")) fails e
      and e.message == "Another area has that name."
  })
}

test "a retired item can't get a twin, so its fault is still known when it returns" {
  play(() => {
    firm = Company.with_two_faults()
    firm.visit(firm.depot, [(firm.door, :passed)])
    firm.admin.send(Server.checklist.set_retired(firm.door, true))
    twins: List<state.Title> = ["Fire  door", "Fire\u{a0}door"]
    for twin in twins {
      expect firm.admin.send(Server.checklist.add_item(firm.hall, twin)) fails e
        and e.message == was_retired
      renaming =
        Server.checklist.reword_item(firm.alarm, rewording(Wording { title: "Alarm" }, twin))
      expect firm.admin.send(renaming) fails e and e.message == was_retired
    }

    _ = firm.admin.send(Server.checklist.add_item(firm.hall, "Firedoor"))
    _ = firm.admin.send(Server.checklist.add_item(firm.kitchen, "Fire  door"))
    firm.admin.send(Server.checklist.set_retired(firm.door, false))
    firm.visit(firm.depot, [(firm.door, :failed)])
    expect firm.fault(firm.door).label is :returned
  })
}

test "a site or an area can't get a twin either" {
  play(() => {
    admin = signed_in("admin")
    _ = admin.send(Server.site_setup.add(SiteForm { name: "Old Mill" }))
    _ = admin.send(Server.checklist.add_area("Plant room"))
    expect admin.send(Server.site_setup.add(SiteForm { name: "Old  Mill" })) fails e
      and e.message == site_is_taken
    expect admin.send(Server.checklist.add_area("Plant  room")) fails e
      and e.message == area_is_taken
  })
}

test "a name is never its own twin, or the twin of another kind of thing's" {
  play(() => {
    firm = Company.with_two_faults()
    firm.change_site(firm.depot, site => { site.name = "DEPOT" })
    _ = firm.admin.send(Server.checklist.rename_area(firm.hall, Edit.of("Hall", "HALL")))
    spaced = rewording(Wording { title: "Fire door" }, "Fire  Door")
    _ = firm.admin.send(Server.checklist.reword_item(firm.door, spaced))
    _ = firm.admin.send(Server.checklist.add_area("Mill"))

    door = firm.fault(firm.door)
    expect door.title == "Fire  Door" and door.area == "HALL" and door.label is :new
    expect firm.mo.send(Server.sites.list())[0].name == "DEPOT"
  })
}

test "an archived site keeps its name, and the form says so beside that field" {
  play(() => {
    firm = Company()
    firm.change_site(firm.mill, site => { site.is_archived = true })
    tab = firm.admin.open_tab("/sites/new")
    tab.type("Name", "mill")
    tab.click("Add site")
    expect tab.texts(css("div:has(> label > [aria-invalid=true])")) == ["Name {site_is_taken}"]
  })
}

// ## Twins that an earlier release saved

test "twin items that are already saved keep their own histories, and can still be changed" {
  play_on_old(with_twins, after: 48h, () => {
    admin = signed_in("admin")
    items = copy admin.send(Server.checklist.list())[0].items
    twin = copy items[each(0, 2)]
    guided = Wording { ..twin.wording, guidance: "Let it go." }
    _ = admin.send(Server.checklist.reword_item(twin.id, Edit.of(twin.wording, guided)))
    for is_retired in [true, false] {
      admin.send(Server.checklist.set_retired(twin.id, is_retired))
    }

    depot = copy admin.send(Server.sites.list())[0].id
    faults = admin.send(Server.sites.detail(depot)).faults
    expect faults.map(it => (copy it.title, it.label, it.failures))
      == [("Fire door", :lingering, 2), ("Alarm", :new, 1), ("Fire  door", :new, 1)]
    _ = admin.send(Server.checklist.reword_item(twin.id, rewording(guided, "Back door")))
  })
}

test "twin sites that are already saved can still be given managers" {
  play_on_old(with_twins, after: 48h, () => {
    admin = signed_in("admin")
    twin = copy admin.send(Server.sites.list())[each(2, 3)]
    tab = admin.open_tab("/sites/{twin.id}/settings")
    tab.type("Managers", "mo")
    for control in ["mo (mo@example.com)", "Save"] { tab.click(control) }
    expect signed_in("mo").send(Server.sites.list()).map(it => copy it.name) == ["Depot", twin.name]
  })
}

test "a third form of a name is refused beside twins, even for one of them" {
  play_on_old(with_twins, after: 48h, () => {
    admin = signed_in("admin")
    areas = admin.send(Server.checklist.list())
    (door, twin) = (copy areas[0].items[0], copy areas[0].items[2])

    // While either is on the checklist, there's nothing to restore.
    if each(false, true) { admin.send(Server.checklist.set_retired(door.id, true)) }
    expect admin.send(Server.checklist.add_item(areas[0].id, "Fire   door")) fails e
      and e.message == item_is_taken
    expect admin.send(
      Server.checklist.reword_item(
        door.id,
        rewording(door.wording, each("Fire   door", twin.wording.title)),
      )
    ) fails e and e.message == item_is_taken

    expect admin.send(Server.checklist.add_area("Plant   room")) fails e
      and e.message == area_is_taken
    expect admin.send(
      Server.checklist.rename_area(areas[2].id, Edit.of("Plant room", "Plant   room"))
    ) fails e and e.message == area_is_taken
    _ = admin.send(Server.checklist.rename_area(areas[2].id, Edit.of("Plant room", "Plant room")))

    mill = copy admin.send(Server.sites.list())[2].id
    saved = admin.send(Server.site_setup.saved_form(mill))
    third = SiteForm { ..saved, name: "Old   Mill" }
    expect admin.send(Server.site_setup.add(third)) fails e and e.message == site_is_taken
    expect admin.send(Server.site_setup.update(mill, Edit.of(saved, third))) fails e
      and e.message == site_is_taken
  })
}
