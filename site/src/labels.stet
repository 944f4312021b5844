// Finds room for each pin's name.
import ./drawing { Pin }
import ./geometry { Point }
import ./words

// A name's width is estimated from its length.
const letter_width = 8.5

// `at` is the middle of the text. A shortened name may be a code in capitals, for which the
// estimate is far out, so it's drawn to fit that.
pub data Label { text: Text, at: Point, fitted_width: F64? }

data Space { middle: Point, width: F64, height: F64 }

// Each name goes on the side of its pin where it covers least, which is below if there's room.
// It's moved in as far as it takes to stay in a picture of that width.
pub fn labels_for(pins: [Pin], scale: F64, across: F64 = geometry.width) -> List<Label> {
  size = 22.0 * scale
  var taken = pins.map(pin => Space { middle: pin.at, width: size, height: size })
  var labels = List<Label>()
  for pin in pins {
    text = words.shortened(pin.name)
    width = letter_width * F64(text.char_count())
    choices = spaces_around(pin, size, width).map(space => space.within(across))
    best = choices.min_by(choice => taken.sum(other => overlap(choice, other)))
      else panic("a pin has four sides")
    taken.push(best)
    labels.push(Label {
      text,
      at: best.middle,
      fitted_width: if text == pin.name { none } else { width },
    })
  }

  labels
}

fn spaces_around(pin: Pin, pin_size: F64, text_width: F64) -> List<Space> {
  (width, height) = (text_width + 8.0, 16.0)
  (across, down) = ((pin_size + width) / 2.0 + 3.0, (pin_size + height) / 2.0 + 2.0)
  [(0.0, down), (0.0, -down), (across, 0.0), (-across, 0.0)].map(((x, y)) => Space {
    middle: pin.at.moved(x, y),
    width,
    height,
  })
}

fn Space.within(self, across: F64) -> Space {
  x = @middle.x.clamp(@width / 2.0, across - @width / 2.0)
  Space { ..self, middle: Point { x, y: @middle.y } }
}

fn overlap(a: Space, b: Space) -> Int {
  across = (a.width + b.width) / 2.0 - (a.middle.x - b.middle.x).abs()
  down = (a.height + b.height) / 2.0 - (a.middle.y - b.middle.y).abs()
  across.to_int_clamped(0, 1000) * down.to_int_clamped(0, 1000)
}
