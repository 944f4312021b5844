// Finds the best mix of items whose weights fit a capacity. A weight may be negative, so that one
// item can make room for another.

// Costs add up part by part. The lower is the better, and the first part that differs decides.
pub type Cost = (Int, Int, Int, Int)

pub data Item { is_allowed: Bool, weight: Int, cost: Cost }

// The room that an item uses up if it's taken, and if it's left. The search begins with the room
// that all the negative weights would make, so that it only ever counts down.
fn Item.room_if_taken(self) -> Int {
  if @is_allowed { max(@weight, 0) } else { 0 }
}

fn Item.room_if_left(self) -> Int {
  if @is_allowed { max(-@weight, 0) } else { 0 }
}

// Returns the positions of the items to take, in order. The work is the number of items times the
// room, whatever the costs.
pub fn best_mix(items: [Item], capacity: Size) -> List<Size> {
  most_room = capacity + items.sum(item => item.room_if_left())

  // Going backward, `least[room]` is the least that the items from here on can cost in that room.
  var least = List<Cost>.filled(most_room + 1, (0, 0, 0, 0))
  var takes = List.filled(items.size, List<Bool>())
  for at, item in reverse items { takes[at] = add_item(item, edit least) }

  var mix = List<Size>(), room = most_room
  for at, item in items {
    if takes[at][room] {
      mix.push(at)
      room -= item.room_if_taken()
    } else {
      room -= item.room_if_left()
    }
  }

  mix
}

// Puts this item ahead of those that `least` covers, and returns in which rooms it's taken. It's
// taken on a tie, which favors the earlier items.
fn add_item(item: Item, edit least: List<Cost>) -> List<Bool> {
  (if_taken, if_left) = (item.room_if_taken(), item.room_if_left())
  var takes = List.filled(least.size, false)
  if not item.is_allowed { return takes }
  for room in reverse if_taken..least.size {
    cost = plus(item.cost, least[room - if_taken])
    takes[room] = room < if_left or cost <= least[room - if_left]
    least[room] = if takes[room] { cost } else { least[room - if_left] }
  }

  takes
}

fn plus(a: Cost, b: Cost) -> Cost { (a.0 + b.0, a.1 + b.1, a.2 + b.2, a.3 + b.3) }
