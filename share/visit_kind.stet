// A full visit goes through the site's whole checklist. A recheck is a short one for the claimed
// fixes.

pub table VisitKind | noun: Str {
  full              | "visit"
  recheck           | "recheck"
}

// Both kinds are numbered together, so "Recheck 2" would read as a site's second recheck.
pub fn visit_title(number: Int, kind: VisitKind) -> Text {
  if kind is :recheck { "Visit {number} (recheck)" } else { "Visit {number}" }
}
