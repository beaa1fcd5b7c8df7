// Finds a longest sequence of keys that are in order, by patience sorting, in n log n steps.
import ./collation { Key }

// True if `picks` are positions in `keys`, from left to right, whose keys never go down.
pub spec fn is_in_order(keys: [Key], picks: [Int]) -> Bool {
  (every i in 0..picks.size { 0 <= picks[i] < keys.size }) and every i in 1..picks.size {
    picks[i - 1] < picks[i] and keys[picks[i - 1]] <= keys[picks[i]]
  }
}

// Returns the positions of the keys in that sequence.
pub fn longest_in_order(keys: [Key]) -> List<Int> {
  claim is_in_order(keys, result)
  claim every other: List<Int> {
    if is_in_order(keys, other) { other.size <= result.size }
  }

  piles = deal(keys)
  prove every other: List<Int> {
    if is_in_order(keys, other) { other.size <= piles.tops.size }
  } by {
    if other.size > 0 { piles_rise(keys, piles, other, other.size - 1) }
  }

  var picks = List.filled(piles.tops.size, 0)
  var at = piles.tops.last() else return picks
  for pile in reverse 0..picks.size {
    invariant if pile > 0 { 0 <= at < keys.size and piles.pile_of[at] == pile - 1 }
    invariant if 0 < pile < picks.size { at < picks[pile] and keys[at] <= keys[picks[pile]] }
    invariant every i in pile..picks.size { 0 <= picks[i] < keys.size }
    invariant every i in pile + 1..picks.size {
      picks[i - 1] < picks[i] and keys[picks[i - 1]] <= keys[picks[i]]
    }

    picks[pile] = at
    at = piles.previous[at]
  }

  picks
}

// Each key goes on the first pile whose top is above it. Its `previous` is what was then on top of
// the pile before, and means nothing in the first pile.
data Piles { tops: List<Int>, pile_of: List<Int>, previous: List<Int> }

spec fn is_dealt(keys: [Key], piles: Piles, count: Int) -> Bool {
  Piles { tops, pile_of, previous } = piles
  count <= keys.size
    and pile_of.size == count
    and previous.size == count
    and (every pile in 0..tops.size { 0 <= tops[pile] < count and pile_of[tops[pile]] == pile })
    and (every i in 0..count { 0 <= pile_of[i] < tops.size })
    and (every j in 0..count {
      every i in 0..j {
        if keys[i] <= keys[j] { pile_of[i] < pile_of[j] }
      }
    })
    and every i in 0..count {
      pile_of[i] == 0
        or (0 <= previous[i] < i
          and pile_of[previous[i]] == pile_of[i] - 1
          and keys[previous[i]] <= keys[i])
    }
}

fn deal(keys: [Key]) -> Piles {
  claim is_dealt(keys, result, keys.size)

  var tops = List<Int>(), pile_of = List<Int>(), previous = List<Int>()
  for at, key in keys {
    // The tops rise from left to right, which is why a binary search finds the pile.
    invariant every j in 0..tops.size {
      every i in 0..j { keys[tops[i]] <= keys[tops[j]] }
    }

    // A pile's top only goes down, so a key that isn't below an earlier one passes that one's pile.
    invariant every i in 0..at { keys[tops[pile_of[i]]] <= keys[i] }

    pile = pile_for(keys, tops, key)
    pile_of.push(pile)
    previous.push(if pile > 0 { tops[pile - 1] } else { 0 })
    if pile == tops.size { tops.push(at) } else { tops[pile] = at }
  }

  Piles { tops, pile_of, previous }
}

fn pile_for(keys: [Key], tops: [Int], key: Key) -> Int {
  proved require every i in 0..tops.size { 0 <= tops[i] < keys.size }
  proved require every j in 0..tops.size {
    every i in 0..j { keys[tops[i]] <= keys[tops[j]] }
  }

  claim 0 <= result <= tops.size
  claim every i in 0..tops.size { (i < result) == (keys[tops[i]] <= key) }

  // Most changes of rules leave most keys in order, and those need no search.
  if tops.last() is some(top) and keys[top] <= key { return tops.size }
  tops.partition_point(top => keys[top] <= key)
}

// A sequence that's in order takes each key from a later pile than the last, so it can't have more
// keys than there are piles.
proof fn piles_rise(keys: [Key], piles: Piles, picks: [Int], i: Int) {
  require is_dealt(keys, piles, keys.size), is_in_order(keys, picks), 0 <= i < picks.size
  claim piles.pile_of[picks[i]] >= i

  if i > 0 { piles_rise(keys, piles, picks, i - 1) }
}
