// Where the analyst loads a city and its two plans, by file, paste or typing.
import icons { Icon }
import uploads
import extra/code_view { CodeField }
import widgets/dialog
import ./names { NameField }
import ./session
import ./sheet_checks { Check, Checks }
import ./shown
import ./work { Source }

// Five hundred riders and drivers take a tenth of this.
const largest_file = 500_000

pub view LoadButton() {
  var is_open = false
  var title = ""
  var draft = Source { city: "", old_plan: "", new_plan: "" }

  // The moment that the draft began as. A draft outlasts Escape, so that a slip loses nothing.
  var origin: Source? = none
  var origin_title = ""
  var was_refused = false
  live checks = Checks.of(@draft)

  fn open() {
    if @origin != shown.source or @title == @origin_title { @title = shown.title }
    if @origin != shown.source { (@draft, @origin) = (shown.source, shown.source) }
    @origin_title = shown.title
    (@is_open, @was_refused) = (true, false)
  }

  fn close() { (@is_open, @origin) = (false, none) }

  fn load() {
    study = @draft.study() else return
    field = NameField { text: @title, offered: @origin_title, origin: @origin }
    if session.load(study, field) { close() } else { @was_refused = true }
  }

  <button on.click={open()}><Icon name={icons.upload}/>"Load plans"</button>
  if @is_open {
    <dialog.AlertDialog class="wide-dialog" aria-label="Load two plans" on.close={@is_open = false}>
      <h2>"Load two plans"</h2>
      <p class="muted">
        "Open, drop or paste a CSV sheet into each box. They start with the moment that you have open, so you can also just edit that."
      </p>
      <div class="sheets">
        <Sheet name="City" text={edit @draft.city} check={@checks.city}>
          "x and y count blocks. Seconds are how long a rider has waited, or until a driver is free."
        </Sheet>
        <Sheet name="Old plan" text={edit @draft.old_plan} check={@checks.old_plan}>
          "A rider who is left out or left blank has no car."
        </Sheet>
        <Sheet name="New plan" text={edit @draft.new_plan} check={@checks.new_plan}>
          "A plan that you exported here can be loaded too."
        </Sheet>
      </div>
      <footer>
        <label>"Name of this moment" <input maxlength="60" value={edit @title}/></label>
        <button on.click={close()}>"Cancel"</button>
        // Forget is behind this dialog, and a phone has no Escape.
        if @was_refused { <button on.click={@is_open = false}>"Keep draft"</button> }
        <button class="primary" disabled={not @checks.all_pass()} on.click={load()}>
          "Untangle these"
        </button>
      </footer>
    </dialog.AlertDialog>
  }
}

view Sheet(name: Str, edit text: Text, check: Check, children: view()) {
  var refusal: Text? = none

  action read(files: List<File>) {
    restart if running

    file = files.first() else return
    if Files.size(file) > largest_file {
      @refusal = "{Files.name(file)} is too large to be a sheet."
    } else if await Files.read_text(file) is some(content) {
      (@text, @refusal) = (content, none)
    } else {
      @refusal = "{Files.name(file)} isn’t UTF-8 text."
    }
  }

  <uploads.DropZone class="sheet" on.files={read(value)}>
    <header>
      <h3>{name}</h3>
      <uploads.FileButton
        class="small"
        aria-label="Open a file for {name}"
        accept=".csv,.tsv,.txt"
        multiple={false}
        on.files={read(value)}
      >
        "Open file"
      </uploads.FileButton>
    </header>
    <small class="muted">children()</small>
    <CodeField aria-label={name} value={edit @text} on.input={@refusal = none}/>
    <div role="status">
      if @refusal is some(why) { <p class="refusal tone-bad">{why}</p> }
      match check {
        :passes(finding, warning) => {
          <p class="check tone-good">{finding}</p>
          if warning is some(unlisted) { <p class="check tone-bad">{unlisted}</p> }
        }
        :refused(mistake) => <p class="check tone-bad">{mistake.sentence()}</p>
        :needs_city => <p class="check muted">"This is checked once the city is right."</p>
      }
    </div>
  </uploads.DropZone>
}
