// What the page says in toasts. Forget has its own.
import widgets/toasts
import ./open_moment
import ./shown

pub fn say_opened(title: Str, left_title: Str) {
  toasts.show("Opened {title}. Undo can bring back {left_title}.")
}

pub fn say_all_old_is_best() { toasts.show("Nothing beats All old.") }

// Pressing Undo again and again leaves one toast, and not a pile.
pub action explain_stay() {
  restart if running

  title = shown.title
  no_room = "There’s no room to keep {title} in this browser, so it’s still open."
  why = if open_moment.is_behind {
    "{title} isn’t saved, and another tab has saved since. Export it if you need it, and reload."
  } else if shown.earlier_work.is_empty() {
    "{no_room} The menu has no earlier moment to Forget, but you can Export this one."
  } else {
    "{no_room} To make room, choose Forget in the menu of moments."
  }

  _ = await toasts.show_with_button(why, "OK", kind: :error, duration: 20s)
}

pub fn withdraw_stay() { explain_stay.stop() }

// This explains the sign, which stays when it's dismissed.
task announce_unsaved {
  run while shown.is_unsaved

  _ = await toasts.show_with_button(
    "Your changes couldn’t be saved on this device.",
    "OK",
    kind: :warning,
    duration: 0s,
  )
}
