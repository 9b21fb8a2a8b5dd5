// Reading the mail about faults, and changing who may have it.
import server/scenarios { Checkpoint, wait }
import ../people
import ./company { Company }

// Each mail since then, as in "mo: Fire door, Alarm". They're sorted, as they may go in any order.
pub fn mails(since: Checkpoint) -> List<Text> {
  wait(10s)
  all = since.outgoing_calls("MAIL").map(sent => {
    titles = sent.body.lines().filter_map(line => line.cut_text(": ").1.map(title => Text(title)))
    "{sent.text.strip_prefix("MAIL ")?.cut('@').0 else ""}: {titles.join(", ")}"
  })

  all.sorted()
}

// What may stop Mo from getting the depot's mail.
pub type Upset = nothing | taken_off | disabled | made_an_inspector | archived

pub fn bring_about(upset: Upset, firm: Company) {
  match upset {
    :nothing => {}
    :taken_off => firm.change_site(firm.depot, site => site.manager_ids.clear())
    :disabled => firm.admin.send(Server.people.set_disabled(firm.mo_id, true))
    :made_an_inspector => firm.set_role(firm.mo_id, :inspector)
    :archived => firm.change_site(firm.depot, site => { site.is_archived = true })
  }
}
