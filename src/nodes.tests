pub fn leaf_of(names: [Text]) -> Node { :leaf(names.map(name => Entry { name, value: "" })) }

pub fn branch_of(keys: [Text]) -> Node {
  :branch(Branch { keys, children: List.filled_by(keys.size + 1, index => PageId(index + 1)) })
}

test "joining undoes a split, and neither half is empty" (
  sizes: List<u8>,
  is_leaf: Bool,
  usable: u8,
) {
  room = node_overhead + 2 * Int(usable)
  names = sizes.map(size => "x".repeat(size))
  whole = if is_leaf { leaf_of(names) } else { branch_of(names) }
  if not whole.should_split(room) { return }

  var left = copy whole
  (divider, right) = left.split(room)
  expect left.content_size() > 0 and right.content_size() > 0
  expect left.join(divider, right) and left == whole
}

test "a split divides the bytes, and not the count" {
  var left = leaf_of(["a".repeat(40), "b", "c", "d"])
  expect left.split(each(50, 200)) == ("b", leaf_of(["b", "c", "d"]))
}
