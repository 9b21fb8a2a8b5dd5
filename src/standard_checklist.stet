// A checklist for an ordinary workplace, which an admin can start from and then change.
import calls
import server/backend { Staff, Tx }
import ./ids { new_id }
import ./state { Area, Item, Name, Note, State, Title }

const areas: List<(Name, List<(Title, Note)>)> = [
  (
    "Outside",
    [
      ("Paths and steps are sound", "No trip hazards, loose slabs or standing water."),
      ("Outside lights work", "Entrances, parking and loading areas."),
      ("Gutters and drains are clear", "Look for overflow stains and plant growth."),
    ],
  ),
  (
    "Fire safety",
    [
      ("Fire doors close and latch", "Let each one go from fully open. No wedges."),
      ("Escape routes are clear", "Walk each route to the assembly point."),
      ("Extinguishers are in place and in date", "Check the pin, the gauge and the service tag."),
      ("Emergency lights work", "Use the test switch on each floor."),
    ],
  ),
  (
    "Electrical",
    [
      ("Panels are closed and can be reached", "Nothing is stored in front of them."),
      ("Outlets and cables are undamaged", "No scorching, taped joins or chained extensions."),
    ],
  ),
  (
    "Washrooms",
    [
      ("Taps and pipes don't leak", "Look under every basin."),
      ("Extractor fans run", "A sheet of tissue should hold to the grille."),
    ],
  ),
  (
    "Kitchen",
    [
      ("Fridges are cold enough", "5 °C (41 °F) or below."),
      ("No signs of pests", "Look behind appliances and around the bins."),
    ],
  ),
  (
    "Work areas",
    [
      ("Ceilings are dry", "No fresh stains, sagging tiles or mold."),
      ("Stairs and handrails are secure", "Pull on each rail."),
      ("First aid kits are stocked", "Compare with the list in the lid, and check the dates."),
    ],
  ),
]

export mutation load(_: Staff, edit db: State, edit tx: Tx) {
  if db.areas.size() > 0 {
    fail calls.invalid("The checklist has already been started.")
  }

  for area_position, (name, items) in areas {
    area_id = new_id(edit tx)
    db.areas.insert(area_id, Area { name, position: area_position })
    for position, (title, guidance) in items {
      db.items.insert(new_id(edit tx), Item { area_id, title, guidance, position })
    }
  }
}
