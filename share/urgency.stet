// How bad a failure is.

pub table Severity | title: Str {
  critical         | "Critical"
  major            | "Major"
  minor            | "Minor"
}

// The rating that a failure has until the inspector chooses another.
pub fn first_rating(of_open_fault: Severity?) -> Severity { of_open_fault else :major }
