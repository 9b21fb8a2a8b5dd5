// A finished visit has each listed item's note and photos, whatever its mark.
import test_tabs { BrowserTab, css }
import server/scenarios
import ../share/standing { Mark }
import ./inspection { WalkId }
import ./main { play }
import ./photos
import ./reports
import ./helpers/company { Company }
import ./helpers/inspecting { add_note, one_pixel, upload }

with scenarios

// No two numbers give the same bytes.
fn picture(number: u8) -> List<u8> { one_pixel() + [number] }

fn add_evidence(firm: Company, walk: WalkId, item_id: Str, note: Str, pictures: [u8]) {
  add_note(firm.ivy, walk, item_id, note)
  for number in pictures {
    firm.ivy.send(Server.photos.add(walk, item_id, upload(picture(number))))
  }
}

// Has Mo read one entry on his screen, and open each of its photos.
fn expect_evidence(firm: Company, tab: BrowserTab, entry: Str, note: Str, pictures: [u8]) {
  expect tab.texts(css("{entry} > div > .note")) == [note]
  expect tab.count(css("{entry} img")) == pictures.size
  for index, number in pictures {
    address = tab.attribute(css("{entry} .photos > :nth-child({index + 1}) img"), "src") else never
    expect firm.mo.get(address).bytes() == picture(number)
  }
}

test "the report and each item's history have its own note and photos, in order" with test_tabs {
  play(() => {
    firm = Company.with_new_hinge()
    walk = firm.begin_visit(firm.depot, [
      (firm.door, :passed),
      (firm.alarm, :not_seen),
      (firm.fridge, :failed),
    ])

    // These are in the report's order, where each has a section to itself.
    findings: List<(Text, Text, Text, List<u8>)> = [
      (firm.fridge, "Fridge", "Warm", [4]),
      (firm.door, "Fire door", "Closes fully", [1, 2]),
      (firm.alarm, "Alarm", "Room locked", [3]),
    ]
    for (item_id, _, note, pictures) in findings {
      add_evidence(firm, walk, item_id, note, pictures)
    }

    firm.finish_visit(walk)

    tab = firm.mo.open_tab("/sites/{firm.depot}/visits/2")
    expect tab.texts(css(".entries strong")) == findings.map(it => copy it.1)
    for index, (_, _, note, pictures) in findings {
      expect_evidence(firm, tab, ".entries:nth-of-type({index + 1}) > li", note, pictures)
    }

    for (item_id, _, note, pictures) in findings {
      tab.visit("/sites/{firm.depot}/items/{item_id}")
      expect_evidence(firm, tab, ".entries > li:first-child", note, pictures)
    }
  })
}

test "evidence outlasts a change of mark and the finish, on a fault or on any other item" {
  set_time_limit(2m)
  play(() => {
    firm = Company.with_new_hinge()
    item_id = if each(true, false) { firm.door } else { firm.alarm }
    walk = firm.begin_visit(firm.depot, [(item_id, each(Mark.all))])
    add_evidence(firm, walk, item_id, "Look at this", [1, 2])
    add_note(firm.ivy, walk, firm.fridge, "Out of time")  // This has no mark at all.
    other_id = if item_id == firm.door { firm.alarm } else { firm.door }
    firm.visit(firm.depot, [(item_id, each(Mark.all)), (other_id, :failed)])

    for entry in firm.mo.send(Server.reports.report(firm.depot, 2)).entries {
      pictures = entry.photo_ids.map(id => firm.mo.get("/photos/{firm.depot}/{id}").bytes())
      if entry.item_id == item_id {
        expect entry.note == "Look at this" and pictures == [picture(1), picture(2)]
      } else {
        expect entry.note == if entry.item_id == firm.fridge { "Out of time" } else { "" }
        expect pictures.is_empty()
      }
    }
  })
}
