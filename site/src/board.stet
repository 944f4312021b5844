// The untangled picture. Each chain is pulled straight on a card of its own, as a zigzag with its
// drivers above and its riders below.
import ./drawing { Pin, Route, Sketch }
import ./geometry { Point }

// These are at a scale of 1.
const stride = 42.0
const zigzag_height = 42.0
const line_height = 108.0
const title_height = 32.0
const side_padding = 40.0
const narrowest_card = 170.0
const gap = 12.0

const margin = 20.0
const room = geometry.width - 2.0 * margin

pub data Card { corner: Point, width: F64, height: F64, sketch: Sketch }

pub data Board { scale: F64, cards: List<Card> }

// Lays out the chains' sketches from the map, as large as they fit.
pub fn Board.of(sketches: [Sketch]) -> Board {
  var scale = 1.3
  loop {
    cards = deal(sketches, scale)
    if cards.all(card => card.corner.y + card.height <= geometry.height - margin) {
      return Board { scale, cards }
    }

    scale *= 0.96
  }
}

// Widens the cards to fill each row from edge to edge, unless it's nearly empty.
fn deal(sketches: [Sketch], scale: F64) -> List<Card> {
  var cards = List<Card>(), top = margin
  for row in rows_of(sketches.map(sketch => shape_of(sketch, scale)), scale) {
    spare = min((room - row_width(row, scale)) / F64(row.size), 2.0 * scale * narrowest_card)
    height = scale * (title_height + F64(row.map(shape => shape.lines).max() else 1) * line_height)
    var left = margin
    for shape in row {
      (corner, width) = (Point { x: left, y: top }, shape.width + spare)
      start = corner.moved((width - shape.span) / 2.0, scale * (title_height + 28.0))
      sketch = straighten(sketches[cards.size], start, shape.per_line, scale)
      cards.push(Card { corner, width, height, sketch })
      left += width + scale * gap
    }

    top += height + scale * gap
  }

  cards
}

// `span` is how wide a chain's zigzag is, and `width` is the least that its card can be.
data Shape { per_line: Int, lines: Int, span: F64, width: F64 }

fn shape_of(sketch: Sketch, scale: F64) -> Shape {
  stop_count = sketch.routes.size + 1
  per_line = 1 + ((room / scale - 2.0 * side_padding) / stride).to_int_clamped(1, stop_count - 1)
  span = F64(per_line - 1) * stride
  Shape {
    per_line,
    lines: stop_count.ceil_div(per_line),
    span: scale * span,
    width: scale * max(span + 2.0 * side_padding, narrowest_card),
  }
}

fn rows_of(shapes: [Shape], scale: F64) -> List<List<Shape>> {
  var rows = List<List<Shape>>()
  for shape in shapes {
    fits = rows.last() is some(row) and row_width(row + [shape], scale) <= room
    if fits { rows[rows.size - 1].push(shape) } else { rows.push([shape]) }
  }

  rows
}

fn row_width(row: [Shape], scale: F64) -> F64 {
  row.sum(shape => shape.width) + F64(row.size - 1) * scale * gap
}

// A loop's first driver is drawn again at its end. A chain that's too long for a line snakes back.
fn straighten(sketch: Sketch, start: Point, per_line: Int, scale: F64) -> Sketch {
  pins = List.filled_by(sketch.routes.size + 1, at => {
    pin = sketch.pins[at % sketch.pins.size]
    (line, along) = (at / per_line, at % per_line)
    column = if line % 2 == 0 { along } else { per_line - 1 - along }
    down = F64(line) * line_height + if pin.is_rider() { zigzag_height } else { 0.0 }
    Pin { ..pin, at: start.moved(scale * F64(column) * stride, scale * down) }
  })

  routes = List.filled_by(sketch.routes.size, at => {
    (driver, rider) = if pins[at].is_rider() { (at + 1, at) } else { (at, at + 1) }
    (from, to) = (pins[driver].at, pins[rider].at)
    Route { ..sketch.routes[at], from, bend: from.toward(to, 0.5), to }
  })

  Sketch { pins, routes }
}

// A chain on its way from the map, at a share of 0, to its card, at 1.
pub fn between(tangled: Sketch, straight: Sketch, share: F64) -> Sketch {
  if share == 0.0 { return tangled }
  pins = List.filled_by(straight.pins.size, at => {
    pin = tangled.pins[at % tangled.pins.size]
    Pin { ..pin, at: pin.at.toward(straight.pins[at].at, share) }
  })

  routes = List.filled_by(straight.routes.size, at => {
    (route, goal) = (tangled.routes[at], straight.routes[at])
    Route {
      ..route,
      from: route.from.toward(goal.from, share),
      bend: route.bend.toward(goal.bend, share),
      to: route.to.toward(goal.to, share),
    }
  })

  Sketch { pins, routes }
}
