import ./drawing { Drawing }
import ./helpers { Wish, largest_city, small_town, study_from }
import ./study { Study }

fn board_of(study: Study) -> Board { Board.of(Drawing.of(study, []).chains) }

fn Card.holds(self, point: Point) -> Bool {
  @corner.x <= point.x <= @corner.x + @width and @corner.y <= point.y <= @corner.y + @height
}

fn is_tidy(board: Board) -> Bool {
  board.cards.all(card => {
    card.corner.x + card.width <= geometry.width
      and card.corner.y + card.height <= geometry.height
      and card.sketch.pins.all(
        pin => card.holds(pin.at) and board.cards.count(it => it.holds(pin.at)) == 1
      )
  })
}

test "a card has its chain's stops from left to right, and a loop ends as it began" {
  pins = board_of(small_town()).cards[0].sketch.pins
  expect pins.sorted_by(pin => pin.at.x.to_int() else 0).map(pin => pin.name)
    == ["C2", "Ana", "C1", "Ben", "C2"]
}

test "every pin is on its own chain's card alone" (wishes: List<Wish>, seed: u16) {
  expect is_tidy(board_of(study_from(wishes, seed)))
}

test "the largest city fits, whether it's one chain or hundreds" {
  loop_size = each(500, 2)
  board = board_of(largest_city(loop_size))
  expect board.cards.size == 500 / loop_size and is_tidy(board)
}
