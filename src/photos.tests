// Adding photos, and who may see them. unsent_photos.tests has those that don't arrive.
import tasks
import test_tabs { css }
import server/scenarios { anonymous, kill, start, wait }
import ./main { play }
import ./reports
import ./helpers/accounts { invited }
import ./helpers/company { Company }
import ./helpers/inspecting { one_pixel, upload }
import ./helpers/screens { add_photo }

with scenarios

test "an inspector adds two photos and removes one, and the manager sees the other" with test_tabs {
  play(() => {
    firm = Company()
    walk = firm.begin_visit(firm.depot, [(firm.door, :not_seen)])
    tab = firm.ivy.open_tab("/sites/{firm.depot}/inspect")
    for name in ["a.gif", "b.gif"] { add_photo(tab, name: name) }
    tab.click("Fire door: Failed")
    expect tab.count(css(".photos img")) == 2
    tab.click("Photo 1 of Fire door")
    tab.click("Remove photo")
    firm.finish_visit(walk)
    for screen in ["", "/visits/1"] {
      expect firm.mo.open_tab("/sites/{firm.depot}{screen}").count(css(".photos img")) == 1
    }
  })
}

test "a photo lasts, and is sent to the site's manager only once its visit is finished" {
  play(() => {
    firm = Company()
    walk = firm.begin_visit(firm.depot, [(firm.door, :failed)])
    firm.ivy.send(Server.photos.add(walk, firm.door, upload()))
    sheet = firm.ivy.send(Server.inspection.sheet(firm.depot))
    address: Text = "/photos/{firm.depot}/{sheet.lines[0].photo_ids[0]}"
    expect firm.ivy.get(address).status() == 200 and firm.mo.get(address).status() == 403

    firm.finish_visit(walk)
    kill()
    start([])
    wait(48h)  // By now, a file that no row holds would have been deleted.
    expect firm.mo.get(address).status() == 200
    expect invited("max").0.get(address).status() == 404
    expect anonymous().get(address).status() == 401
  })
}

test "only pictures are kept, up to six, and only from the visit's inspector" {
  play(() => {
    firm = Company()
    walk = firm.begin_visit(firm.depot, [(firm.door, :failed)])
    expect firm.ivy.send(Server.photos.add(walk, firm.door, upload("<svg/>".bytes))) fails e
      and e.message.contains("Choose a JPEG")
    adding = Server.photos.add(walk, firm.door, upload())
    expect firm.mo.send(adding) fails e and e.kind is :forbidden
    for _ in 0..6 { firm.ivy.send(adding) }
    expect firm.ivy.send(adding) fails e and e.message.contains("up to 6 photos")
  })
}

test "a photo that's sent several times at once is kept once, even if it's the sixth" {
  play(() => {
    firm = Company()
    walk = firm.begin_visit(firm.depot, [(firm.door, :failed)])
    for number in 0..5 {
      firm.ivy.send(Server.photos.add(walk, firm.door, upload(), number))
    }

    simulate(only: [], () => {
      adding = Server.photos.add(walk, firm.door, upload(), 5)
      expect tasks.map_index(3, _ => firm.ivy.post_call(adding).status()) == [200, 200, 200]
      expect firm.ivy.send(Server.inspection.sheet(firm.depot)).lines[0].photo_ids.size == 6
    })
  })
}

test "a photo can't take the place of another by being sent with its number" {
  play(() => {
    firm = Company()
    findings = [(firm.door, u8(0)), (firm.alarm, u8(1))]
    for visit in [u8(1), 2] {
      walk = firm.begin_visit(firm.depot, [(firm.door, :failed), (firm.alarm, :failed)])
      for (item_id, item) in findings {
        firm.ivy.send(Server.photos.add(walk, item_id, upload(one_pixel() + [visit, item]), 7))
      }

      firm.finish_visit(walk)
    }

    for visit in [u8(1), 2] {
      entries = firm.mo.send(Server.reports.report(firm.depot, visit)).entries
      ids = entries.flat_map(entry => copy entry.photo_ids)
      expect ids.map(id => firm.mo.get("/photos/{firm.depot}/{id}").bytes())
        == [one_pixel() + [visit, 0], one_pixel() + [visit, 1]]
    }
  })
}
