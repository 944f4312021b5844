// Why `best_mix` is exact.
part of knapsack

spec fn added(a: Cost, b: Cost) -> Cost { (a.0 + b.0, a.1 + b.1, a.2 + b.2, a.3 + b.3) }

// What `add_item` leaves at one room, given the least costs of the items after it.
spec fn is_settled(item: Item, rest: [Cost], room: Int, cost: Cost, takes: Bool) -> Bool {
  (if_taken, if_left) = (room - room_for(item, true), room - room_for(item, false))
  if room < 0 or room >= rest.size { return false }
  if item.is_allowed
      and if_taken >= 0
      and (if_left < 0 or added(item.cost, rest[if_taken]) <= rest[if_left]) {
    takes and cost == added(item.cost, rest[if_taken])
  } else {
    not takes and if_left >= 0 and cost == rest[if_left]
  }
}

// These three say what the search works out, as recursions.
spec fn least_cost(items: [Item], from: Int, room: Int) -> Cost {
  decreases items.size - from

  if from < 0 or from >= items.size { return (0, 0, 0, 0) }
  item = items[from]
  taken = added(item.cost, least_cost(items, from + 1, room - room_for(item, true)))
  left = least_cost(items, from + 1, room - room_for(item, false))
  if prefers(item, room, taken, left) { taken } else { left }
}

spec fn is_taken(items: [Item], at: Int, room: Int) -> Bool {
  if at < 0 or at >= items.size { return false }
  item = items[at]
  taken = added(item.cost, least_cost(items, at + 1, room - room_for(item, true)))
  prefers(item, room, taken, least_cost(items, at + 1, room - room_for(item, false)))
}

spec fn room_at(items: [Item], most_room: Int, at: Int) -> Int {
  claim most_room < 0 or result >= 0

  if at <= 0 or at > items.size { return most_room }
  room = room_at(items, most_room, at - 1)
  room - room_for(items[at - 1], is_taken(items, at - 1, room))
}

spec fn prefers(item: Item, room: Int, taken: Cost, left: Cost) -> Bool {
  item.is_allowed
    and room >= room_for(item, true)
    and (room < room_for(item, false) or taken <= left)
}

spec fn room_for(item: Item, is_in: Bool) -> Int {
  if not item.is_allowed { 0 } else if is_in { max(item.weight, 0) } else { max(-item.weight, 0) }
}

// The room that a mix needs for the items from here on.
spec fn room_needed(items: [Item], mix: [Size], from: Int) -> Int {
  claim result >= 0
  decreases items.size - from

  if from < 0 or from >= items.size { return 0 }
  room_for(items[from], mix.has(from)) + room_needed(items, mix, from + 1)
}

spec fn is_allowed(items: [Item], mix: [Size]) -> Bool {
  every at in mix { at < items.size and items[at].is_allowed }
}

spec fn is_as_found(items: [Item], mix: [Size], most_room: Int) -> Bool {
  every at in 0..items.size {
    mix.has(at) == is_taken(items, at, room_at(items, most_room, at))
  }
}

proof fn is_best(items: [Item], mix: [Size], capacity: Size, most_room: Int) {
  require most_room == capacity + items.sum(item => room_for(item, false)) and most_room >= 0
  require is_as_found(items, mix, most_room) and every at in mix { at < items.size }

  claim fits(items, mix, capacity)
  claim every rival: List<Size> {
    not (fits(items, rival, capacity) and beats(items, rival, mix))
  }

  found_costs_least(items, mix, most_room, 0)
  room_is_weight(items, mix, 0)
  prove every rival: List<Size> {
    if fits(items, rival, capacity) { not beats(items, rival, mix) }
  } by {
    // A rival that fits the capacity also fits the room, so the search has weighed it.
    room_is_weight(items, rival, 0)
    none_costs_less(items, rival, 0, most_room)
    prove every first in rival {
      if not mix.has(first) and (every at in 0..first { rival.has(at) == mix.has(at) }) {
        least_cost(items, 0, most_room) < cost_of(items, rival, 0)
      }
    } by {
      earlier_costs_more(items, mix, most_room, rival, first, 0)
    }
  }
}

proof fn room_is_weight(items: [Item], mix: [Size], from: Size) {
  require from <= items.size and is_allowed(items, mix)
  claim room_needed(items, mix, from)
    == total(items, mix, from, it => it.weight) + items[from..].sum(item => room_for(item, false))
  decreases items.size - from

  if from < items.size { room_is_weight(items, mix, from + 1) }
}

proof fn found_costs_least(items: [Item], mix: [Size], most_room: Int, from: Size) {
  require from <= items.size and most_room >= 0 and is_as_found(items, mix, most_room)
  claim cost_of(items, mix, from) == least_cost(items, from, room_at(items, most_room, from))
  claim room_needed(items, mix, from) <= room_at(items, most_room, from)
  decreases items.size - from

  if from < items.size { found_costs_least(items, mix, most_room, from + 1) }
}

proof fn none_costs_less(items: [Item], rival: [Size], from: Size, room: Int) {
  require from <= items.size and is_allowed(items, rival)
  require room_needed(items, rival, from) <= room
  claim least_cost(items, from, room) <= cost_of(items, rival, from)
  decreases items.size - from

  if from < items.size {
    none_costs_less(items, rival, from + 1, room - room_for(items[from], rival.has(from)))
  }
}

// An item is only left if taking it costs more, so a rival that first differs by taking one is
// worse.
proof fn earlier_costs_more(
  items: [Item],
  mix: [Size],
  most_room: Int,
  rival: [Size],
  first: Size,
  from: Size,
) {
  spec room = room_at(items, most_room, from)

  require from <= first < items.size and is_as_found(items, mix, most_room)
  require is_allowed(items, rival) and room_needed(items, rival, from) <= room
  require rival.has(first) and not mix.has(first)
  require every at in 0..first { rival.has(at) == mix.has(at) }

  claim least_cost(items, from, room) < cost_of(items, rival, from)

  decreases first - from

  if from < first {
    earlier_costs_more(items, mix, most_room, rival, first, from + 1)
  } else {
    none_costs_less(items, rival, from + 1, room - room_for(items[from], true))
  }
}
