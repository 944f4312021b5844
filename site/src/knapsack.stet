// Finds the best mix of items whose weights fit a capacity. A weight may be negative, so that one
// item can make room for another.
import ./study { is_ascending }

part proofs/knapsack

// Costs add up part by part. The lower is the better, and the first part that differs decides.
pub type Cost = (Int, Int, Int, Int)

pub data Item { is_allowed: Bool, weight: Int, cost: Cost }

// A part of each item of the mix, added up from this position on.
pub spec fn total(items: [Item], mix: [Size], from: Size, part: fn(Item) -> Int) -> Int {
  range_list(from, items.size).sum(at => if mix.has(at) { part(items[at]) } else { 0 })
}

pub spec fn cost_of(items: [Item], mix: [Size], from: Size) -> Cost {
  (
    total(items, mix, from, it => it.cost.0),
    total(items, mix, from, it => it.cost.1),
    total(items, mix, from, it => it.cost.2),
    total(items, mix, from, it => it.cost.3),
  )
}

pub spec fn fits(items: [Item], mix: [Size], capacity: Int) -> Bool {
  (every at in mix { at < items.size and items[at].is_allowed })
    and total(items, mix, 0, it => it.weight) <= capacity
}

// Whether the first item that only one of them has is in `a`.
pub spec fn is_earlier(a: [Size], b: [Size]) -> Bool {
  any first in a {
    not b.has(first) and every at in 0..first { a.has(at) == b.has(at) }
  }
}

pub spec fn beats(items: [Item], a: [Size], b: [Size]) -> Bool {
  cost_of(items, a, 0) < cost_of(items, b, 0)
    or (cost_of(items, a, 0) == cost_of(items, b, 0) and is_earlier(a, b))
}

// The room that an item uses up if it's taken, and if it's left. The search begins with the room
// that all the negative weights would make, so that it only ever counts down.
fn Item.room_if_taken(self) -> Int {
  if @is_allowed { max(@weight, 0) } else { 0 }
}

fn Item.room_if_left(self) -> Int {
  if @is_allowed { max(-@weight, 0) } else { 0 }
}

// Returns the positions of the items to take, in order. The work is the number of items times the
// room, whatever the costs.
pub fn best_mix(items: [Item], capacity: Size) -> List<Size> {
  claim is_ascending(result) and fits(items, result, capacity)
  claim every rival: List<Size> {
    not (fits(items, rival, capacity) and beats(items, rival, result))
  }

  most_room = capacity + items.sum(item => item.room_if_left())

  // Going backward, `least[room]` is the least that the items from here on can cost in that room.
  var least = List<Cost>.filled(most_room + 1, (0, 0, 0, 0))
  var takes = List.filled(items.size, List<Bool>())
  for at, item in reverse items {
    invariant every room in 0..=most_room { least[room] == least_cost(items, at, room) }
    invariant every later in at..items.size {
      takes[later].size == most_room + 1
        and every room in 0..=most_room { takes[later][room] == is_taken(items, later, room) }
    }

    takes[at] = add_item(item, edit least)
  }

  var mix = List<Size>(), room = most_room
  for at, item in items {
    invariant room == room_at(items, most_room, at) and 0 <= room <= most_room
    invariant is_ascending(mix) and every taken in mix { taken < at }
    invariant every earlier in 0..at {
      mix.has(earlier) == is_taken(items, earlier, room_at(items, most_room, earlier))
    }

    if takes[at][room] {
      mix.push(at)
      room -= item.room_if_taken()
    } else {
      room -= item.room_if_left()
    }
  }

  proof is_best(items, mix, capacity, most_room)
  mix
}

// Puts this item ahead of those that `least` covers, and returns in which rooms it's taken. It's
// taken on a tie, which favors the earlier items.
fn add_item(item: Item, edit least: List<Cost>) -> List<Bool> {
  claim least.size == old least.size and result.size == least.size
  claim every room in 0..least.size { is_settled(item, old least, room, least[room], result[room]) }

  (if_taken, if_left) = (item.room_if_taken(), item.room_if_left())
  var takes = List.filled(least.size, false)
  if not item.is_allowed { return takes }
  for room in reverse if_taken..least.size {
    // Going down leaves the smaller rooms, which each step reads, as they were.
    invariant every other in 0..least.size {
      if other < room {
        least[other] == (old least)[other] and not takes[other]
      } else {
        is_settled(item, old least, other, least[other], takes[other])
      }
    }

    cost = plus(item.cost, least[room - if_taken])
    takes[room] = room < if_left or cost <= least[room - if_left]
    least[room] = if takes[room] { cost } else { least[room - if_left] }
  }

  takes
}

fn plus(a: Cost, b: Cost) -> Cost { (a.0 + b.0, a.1 + b.1, a.2 + b.2, a.3 + b.3) }
