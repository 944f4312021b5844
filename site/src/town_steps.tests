// The steps of the drawn sessions that move among two small towns and Quiet night. A seed's session
// depends on their order.
import test_tabs { BrowserTab }
import ./helpers { short_town, small_town }
import ./page_helpers { load, note_field, pick }
import ./work { Source }

pub type TownStep = flip | write | load_small | load_short | pick_night | undo | redo | reload

pub fn take_step(tab: BrowserTab, step: TownStep, note: Str) {
  match step {
    :flip => tab.click("Accept chain A")
    :write => tab.type(note_field, note)
    :load_small => load(tab, sheets: Source.of(small_town()), name: "Small town")
    :load_short => load(tab, sheets: Source.of(short_town()), name: "Short town")
    :pick_night => pick(tab, "10 riders")
    :undo => tab.press_in("Take new", "ctrl+z")
    :redo => tab.press_in("Take new", "ctrl+shift+z")
    :reload => tab.reload()
  }
}
