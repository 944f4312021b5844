import icons { Icon }
import widgets/menus
import ./commands
import ./export_dialog { ExportButton }
import ./history
import ./invent { Setting }
import ./load_dialog { LoadButton }
import ./session
import ./shown
import ./work { Work }

pub view TopBar() {
  <header class="top-bar">
    <h1><img src="/icon.svg" alt=""/>"Two Dispatch Plans Untangled"</h1>
    <MomentMenu/>
    if shown.is_unsaved { <p class="unsaved" role="status">"Not saved"</p> }
    <div class="row end">
      <button
        class="ghost icon"
        aria-label="Undo"
        disabled={not history.can_undo}
        on.click={session.undo()}
      >
        <Icon name={icons.undo_2}/>
      </button>
      <button
        class="ghost icon"
        aria-label="Redo"
        disabled={not history.can_redo}
        on.click={session.redo()}
      >
        <Icon name={icons.redo_2}/>
      </button>
      <button class="ghost icon" aria-label="How it works" on.click={commands.run(:help)}>
        <Icon name={icons.circle_question_mark}/>
      </button>
      <LoadButton/>
      <ExportButton/>
    </div>
  </header>
}

view MomentMenu() {
  <menus.Menu id="moment" class="ghost" popup_label="Moments">
    view label() {
      <span>{shown.title}</span><Icon name={icons.chevron_down}/>
    }
    for setting in Setting.all {
      <menus.MenuItem on.click={session.open(invent.sample(setting))}>
        {setting.title}<small class="muted end">"{setting.riders} riders"</small>
      </menus.MenuItem>
    }
    <hr/>
    <menus.MenuItem on.click={session.open(invent.another(Random.below(100_000)))}>
      "Invent another"
    </menus.MenuItem>
    if not shown.earlier_work.is_empty() {
      <hr/>
      <EarlierWork on.pick={session.open(value)}/>
      <menus.Submenu popup_label="Work to forget">
        view label() { "Forget" }
        <EarlierWork prefix="Forget " on.pick={session.forget(value)}/>
      </menus.Submenu>
    }
  </menus.Menu>
}

view EarlierWork(prefix: Str = "", on.pick: Work) {
  for work in shown.earlier_work key work.source {
    <menus.MenuItem on.click={on.pick(work)}>
      "{prefix}{work.title}"<small class="muted end">{progress(work)}</small>
    </menus.MenuItem>
  }
}

// How far the analyst has got, which tells apart two moments of one name.
fn progress(work: Work) -> Text {
  notes = work.notes.count((_, note) => not note.is_blank())
  limit_count = work.limits.value.count()
  limits_set = if limit_count > 0 { ", {limit_count.with_noun("limit", "limits")}" } else { "" }
  "{work.accepted.size} accepted, {notes.with_noun("note", "notes")}{limits_set}"
}
