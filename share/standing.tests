// Reads a history such as "F p f": p is a pass, f a failure and - not seen. A capital F is a
// failure after a claimed fix.
fn after_visits(history: Str) -> Standing {
  replay(history.words().list().map(word => match word {
    "p" => Look { mark: :passed }
    "f" => Look { mark: :failed }
    "F" => Look { mark: :failed, had_fix: true }
    else => Look { mark: :not_seen }
  }))
}

test "an item has no fault until it fails, or after it passes" {
  expect after_visits(each("", "-", "p", "p -", "f p", "f F p -")).label is none
}

test "a first failure is new, however many passes came before" {
  expect after_visits(each("f", "p p f", "- f", "f - -")).label == :new
}

test "a failure with no pass since the last one is lingering" {
  expect after_visits(each("f f", "f - f", "f F", "f p f f", "f f -")).label == :lingering
}

test "a failure after a pass is returned, however long ago the item failed" {
  expect after_visits(each("f p f", "f p p p f", "f - p - f", "f p f -")).label == :returned
}

test "returns and failed repairs are counted apart, and outlast a pass" {
  standing = after_visits("f F F p f - f F p f p")
  expect standing.returns == 2 and standing.failed_repairs == 3 and standing.setbacks() == 5
}

test "a failed repair is flagged until the item is next seen" {
  expect after_visits(each("f F", "f F -")).is_failed_repair
  expect not after_visits(each("f F f", "f F p")).is_failed_repair
}

test "each run of failures but the first is one return" (looks: List<Look>) {
  seen = looks.map(look => look.mark).filter(mark => mark is not :not_seen)
  var runs = 0
  for at, mark in seen {
    if mark is :failed and (at == 0 or seen[at - 1] is :passed) { runs += 1 }
  }

  expect replay(looks).returns == max(0, runs - 1)
}
