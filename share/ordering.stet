// The server saves a drag with this, and the page draws it with this until the server answers.

// Returns the ids with `id` just ahead of `before`, or last if that's none or has gone.
pub fn moved(ids: [Text], id: Str, before: Text?) -> List<Text> {
  claim is_permutation(result, ids)

  var order: List<Text> = copy ids
  from = order.find(id) else return order
  moving = order.remove(from)
  order.insert(order.find_where(other => before == other) else order.size, moving)
  order
}

expect moved(["a", "b", "c"], "c", "a") == ["c", "a", "b"]
expect moved(["a", "b", "c"], "a", "c") == ["b", "a", "c"]
expect moved(["a", "b", "c"], "a", none) == ["b", "c", "a"]
expect moved(["a", "b"], "z", "a") == ["a", "b"]
