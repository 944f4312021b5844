// The chain whose panel is open. That isn't saved, and isn't a step of Undo.
import ./shown

var chosen: Size? = none

// Another tab may load a moment with fewer chains.
pub live selected = if @chosen is some(chain) and shown.study.chains().has(chain) {
  @chosen
} else {
  none
}

pub fn select(chain: Size?) { @chosen = chain }

// Steps through the chains by letter, and goes round at either end.
pub fn select_neighbor(step: Int) {
  count = shown.study.chains().size
  if count == 0 { return }
  start: Int = @selected.map(chain => Int(chain)) else (if step > 0 { -1 } else { 0 })
  @chosen = Size((start + step).floor_mod(count))
}
