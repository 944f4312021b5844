import ./drawing { Drawing }
import ./helpers { Wish, largest_city, small_town, study_from }
import ./study { Study }

fn board_of(study: Study) -> Board { Board.of(Drawing.of(study, []).chains) }

fn Card.holds(self, point: Point) -> Bool {
  @corner.x <= point.x <= @corner.x + @width and @corner.y <= point.y <= @corner.y + @height
}

fn is_tidy(board: Board) -> Bool {
  board.cards.all(card => {
    card.corner.x + card.width <= geometry.width
      and card.corner.y + card.height <= geometry.height
      and card.sketch.pins.all(
        pin => card.holds(pin.at) and board.cards.count(it => it.holds(pin.at)) == 1
      )
  })
}

test "a card has its chain's stops from left to right, and a loop ends as it began" {
  pins = board_of(small_town()).cards[0].sketch.pins
  expect pins.sorted_by(pin => pin.at.x.to_int() else 0).map(pin => pin.name)
    == ["C2", "Ana", "C1", "Ben", "C2"]
}

test "on its card, each of a chain's routes joins the same driver and rider as in the city" {
  tangled = Drawing.of(small_town(), [1]).chains[1]
  arrived = between(tangled, board_of(small_town()).cards[1].sketch, 1.0)
  expect arrived.routes.map(
    it => "{it.side.name} {name_at(arrived, it.from)} {name_at(arrived, it.to)}"
  ) == ["old_plan C4 Dee", "new_plan C4 Eli", "old_plan C5 Eli"]
  expect arrived.routes.map(it => it.is_driven) == [false, true, false]
}

fn name_at(sketch: Sketch, point: Point) -> Text {
  sketch.pins.first_where(pin => pin.at.text() == point.text()).map(pin => pin.name) else "nobody"
}

test "every pin is on its own chain's card alone" (wishes: List<Wish>, seed: u16) {
  expect is_tidy(board_of(study_from(wishes, seed)))
}

test "the largest city fits, whether it's one chain or hundreds" {
  loop_size = each(500, 2)
  board = board_of(largest_city(loop_size))
  expect board.cards.size == 500 / loop_size and is_tidy(board)
}
