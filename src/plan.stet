// Works out what a change of rules does to an index. Each function takes the entries' keys under
// the new rules, in the entries' old order, and names an entry by its position there.
import ./collation { Key }
import ./longest { is_in_order, longest_in_order }

// Returns the entries to lift out.
pub fn fewest_to_lift(keys: [Key]) -> List<Int> {
  claim every at in result { 0 <= at < keys.size }
  claim every j in 0..result.size {
    every i in 0..j { result[i] < result[j] }
  }

  // The entries that stay are in order.
  claim every j in 0..keys.size {
    every i in 0..j { result.has(i) or result.has(j) or keys[i] <= keys[j] }
  }

  // No other choice of entries to keep would lift out fewer.
  claim every kept: List<Int> {
    if is_in_order(keys, kept) { result.size <= keys.size - kept.size }
  }

  kept = longest_in_order(keys)
  prove every j in 0..kept.size {
    every i in 0..j { kept[i] < kept[j] and keys[kept[i]] <= keys[kept[j]] }
  }

  positions_outside(kept, keys.size)
}

fn positions_outside(kept: [Int], count: Size) -> List<Int> {
  proved require every i in 0..kept.size { 0 <= kept[i] < count }
  proved require every j in 0..kept.size {
    every i in 0..j { kept[i] < kept[j] }
  }

  claim result.size == count - kept.size
  claim every at in result { 0 <= at < count }
  claim every j in 0..result.size {
    every i in 0..j { result[i] < result[j] }
  }

  claim every at in 0..count { result.has(at) or kept.has(at) }

  var others = List<Int>(), next = 0
  for at in 0..count {
    invariant 0 <= next <= kept.size and others.size == at - next
    invariant next == kept.size or at <= kept[next]

    if next < kept.size and kept[next] == at { next += 1 } else { others.push(at) }
  }

  others
}

// Returns every entry, in the new order. Entries that tie stay in their old order.
pub fn new_order(keys: [Key]) -> List<Int> {
  claim result.size == keys.size
  claim every at in result { 0 <= at < keys.size }
  claim every at in 0..keys.size { result.has(at) }
  claim every j in 0..result.size {
    every i in 0..j {
      result[i] != result[j] and keys[result[i]] <= keys[result[j]]
    }
  }

  var order = List.filled_by(keys.size, at => at)
  order.sort_with((left, right) => keys[left] < keys[right])
  order
}

// Returns each group of entries whose names would count as equal.
pub fn equal_groups(keys: [Key]) -> List<List<Int>> {
  // No two equal names are missed.
  claim every j in 0..keys.size {
    every i in 0..j {
      if keys[i] == keys[j] {
        any group in result { group.has(i) and group.has(j) }
      }
    }
  }

  // There are no false alarms.
  claim every group in result {
    group.size >= 2
      and group[0] != group[1]
      and every at in group { 0 <= at < keys.size and keys[at] == keys[group[0]] }
  }

  // Each key has one group at most, and no entry is in it twice.
  claim every j in 0..result.size {
    every i in 0..j { keys[result[i][0]] < keys[result[j][0]] }
  }

  claim every group in result {
    every j in 0..group.size {
      every i in 0..j { group[i] != group[j] }
    }
  }

  order = new_order(keys)
  var groups = List<List<Int>>(), start = 0
  while start < order.size {
    invariant start == 0 or start == order.size or keys[order[start - 1]] < keys[order[start]]
    invariant every j in 0..start {
      every i in 0..j {
        if keys[order[i]] == keys[order[j]] {
          any group in groups { group.has(order[i]) and group.has(order[j]) }
        }
      }
    }

    invariant every group in groups {
      group.size >= 2
        and group[0] != group[1]
        and every at in group { 0 <= at < keys.size and keys[at] == keys[group[0]] }
    }

    invariant every group in groups { start == order.size or keys[group[0]] < keys[order[start]] }

    var end = start + 1
    while end < order.size and keys[order[end]] == keys[order[start]] {
      invariant every i in start..end { keys[order[i]] == keys[order[start]] }

      end += 1
    }

    if end - start >= 2 { groups.push(copy order[start..end]) }
    start = end
  }

  groups
}
