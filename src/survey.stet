// How a tree's names fare under other rules.
import ./collation { Key, Rules }
import ./nodes { Store }
import ./plan
import ./tree { Tree }

// The names in their old order, and their keys under the new rules.
pub type Survey { names: List<Text>, keys: List<Key> } where names.size == keys.size

// Positions count from 1, and `after` is the name just before this one once the repair has ended.
pub data Move { name: Text, from: Int, to: Int, after: Text? }

pub fn of(store: Store, tree: Tree, new_rules: Rules) -> Survey {
  names = tree.names(store)
  keys = names.map(name => new_rules.key(name))
  Survey { names, keys }
}

pub fn Survey.size(self) -> Size { @names.size }

pub fn Survey.names_to_lift(self) -> List<Text> {
  claim result == plan.fewest_to_lift(@keys).map(at => @names[at])

  plan.fewest_to_lift(@keys).map(at => copy @names[at])
}

pub fn Survey.moves(self) -> List<Move> {
  order = plan.new_order(@keys)
  var new_position = List.filled(order.size, 0)
  for to, from in order { new_position[from] = to }

  plan.fewest_to_lift(@keys).map(from => {
    to = new_position[from]
    after = order.get(to - 1).map(at => copy @names[at])
    Move { name: @names[from], from: from + 1, to: to + 1, after }
  })
}

pub fn Survey.equal_names(self) -> List<List<Text>> {
  claim result.is_empty() == every j in 0..@keys.size {
    every i in 0..j { @keys[i] != @keys[j] }
  }

  plan.equal_groups(@keys).map(group => group.map(at => copy @names[at]))
}
