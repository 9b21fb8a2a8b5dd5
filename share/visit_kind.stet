// A full visit goes through the site's whole checklist. A recheck is a short one for the claimed
// fixes.

pub table VisitKind | noun: Str {
  full              | "visit"
  recheck           | "recheck"
}
