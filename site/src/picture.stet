// What the map is showing: the city, the cards, or somewhere between the two.
import ./board { Board }
import ./drawing { Drawing }
import ./shown

const pull_ms = 1100.0

pub var is_untangled = false

// This goes from 0, with the chains in the city, to 1, with them on their cards.
var progress = 0.0
pub live share = @progress * @progress * (3.0 - 2.0 * @progress)

pub live tangled = Drawing.of(shown.study, shown.accepted)
pub live straight = Board.of(@tangled.chains)

// Pins shrink with the blocks, but not so far that they can't be made out.
pub live city_scale = (@tangled.grid.block / 36.0).clamp(0.6, 1.2)
pub live scale = @city_scale + (@straight.scale - @city_scale) * @share

pub fn show_untangled(is_wanted: Bool) { @is_untangled = is_wanted }

task pull {
  restart on @is_untangled

  goal = if @is_untangled { 1.0 } else { 0.0 }
  if @progress == goal or Window.matches_media("(prefers-reduced-motion: reduce)") {
    @progress = goal
    return
  }

  var last_frame = await Window.next_frame()
  while @progress != goal {
    now = await Window.next_frame()
    step = (now - last_frame) / pull_ms
    @progress = (if @is_untangled { @progress + step } else { @progress - step }).clamp(0.0, 1.0)
    last_frame = now
  }
}
