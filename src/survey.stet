// How a tree's names fare under other rules.
import ./collation { Key, Rules }
import ./plan
import ./store { Store }
import ./tree { Tree }

// The names in their old order, and their keys under the new rules.
pub type Survey { names: List<Text>, keys: List<Key> } where names.size == keys.size

// Positions count from 1, and `after` is the name just before this one once the repair has ended.
pub data Move { name: Text, from: Int, to: Int, after: Text? }

pub fn of(store: Store, tree: Tree, new_rules: Rules) -> Survey {
  // It has the names that the tree lists, and each one's key under the new rules.
  claim if succeeds {
    last Tree.names(listed, _) returned names and identical(listed, tree) and result.names == names
  }

  claim if succeeds {
    every at, name in result.names { result.keys[at] == new_rules.key(name) }
  }

  names = tree.names(store)
  keys = names.map(name => new_rules.key(name))
  Survey { names, keys }
}

pub fn Survey.size(self) -> Size { @names.size }

pub fn Survey.names_to_lift(self) -> List<Text> {
  claim result == plan.fewest_to_lift(@keys).map(at => @names[at])

  plan.fewest_to_lift(@keys).map(at => copy @names[at])
}

pub fn Survey.moves(self) -> List<Move> {
  // These are just the entries that the plan lifts, each with its place in both orders.
  claim result.map(move => move.name) == @names_to_lift()
  claim every move in result { @names.get(move.from - 1) == move.name }
  claim every move in result { plan.new_order(@keys).get(move.to - 1) == move.from - 1 }
  claim every move in result {
    move.after == plan.new_order(@keys).get(move.to - 2).map(at => @names[at])
  }

  order = plan.new_order(@keys)
  var new_position = List.filled(order.size, 0)
  for to, from in order {
    invariant every i in 0..to { new_position[order[i]] == i }

    new_position[from] = to
  }

  prove every from in 0..order.size { order.get(new_position[from]) == from }

  plan.fewest_to_lift(@keys).map(from => {
    to = new_position[from]
    after = order.get(to - 1).map(at => copy @names[at])
    Move { name: @names[from], from: from + 1, to: to + 1, after }
  })
}

pub fn Survey.equal_names(self) -> List<List<Text>> {
  claim result.is_empty() == every j in 0..@keys.size {
    every i in 0..j { @keys[i] != @keys[j] }
  }

  // Any two names with equal keys are reported together.
  claim every j in 0..@keys.size {
    every i in 0..j {
      if @keys[i] == @keys[j] {
        any group in result { group.has(@names[i]) and group.has(@names[j]) }
      }
    }
  }

  // Nothing else is reported.
  claim result == plan.equal_groups(@keys).map(group => group.map(at => @names[at]))

  plan.equal_groups(@keys).map(group => group.map(at => copy @names[at]))
}
