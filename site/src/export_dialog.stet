// Where the analyst checks the blend, chooses its examples and downloads it.
import icons { Icon }
import widgets/dialog
import ./blended
import ./report { report }
import ./session
import ./shown
import ./words

pub view ExportButton() {
  var is_open = false

  <button class="primary" on.click={@is_open = true}><Icon name={icons.download}/>"Export"</button>
  if @is_open {
    <dialog.Dialog class="export" aria-label="Export the blended plan" on.close={@is_open = false}>
      <h2>"Export the blended plan"</h2>
      <p class="muted">
        "It follows the new plan on {shown.accepted.size} of {shown.study.chains().size.with_noun("chain", "chains")}, and the old plan everywhere else."
      </p>
      if blended.stranding_warning(shown.study, shown.accepted) is some(warning) {
        <p class="alert danger">{warning}</p>
      }
      if shown.limits_warning is some(warning) {
        <p class="limits-warning alert danger">{warning}</p>
      }
      if not shown.study.chains().is_empty() { <Examples/> }
      <footer>
        <button class="ghost" on.click={@is_open = false}>"Close"</button>
        <button on.click={download_plan()}>"Download the plan (CSV)"</button>
        <button class="primary" on.click={download_report()}>"Download the report (HTML)"</button>
      </footer>
    </dialog.Dialog>
  }
}

view Examples() {
  <h3>"Examples for the report"</h3>
  <div class="examples">
    for heading in shown.headings {
      chain = heading.chain
      <label>
        <input
          type="checkbox"
          aria-label="Include chain {words.letter(chain)}"
          checked={shown.examples.has(chain)}
          on.change={session.toggle_example(chain)}
        />
        <span class="letter" class.accepted={shown.accepted.has(chain)}>{words.letter(chain)}</span>
        <span>{heading.title}</span>
        <small>{heading.gist}</small>
      </label>
    }
  </div>
}

// The byte-order mark tells Excel that the names are in UTF-8.
fn download_plan() {
  sheet = "\u{feff}{blended.as_csv(shown.study, shown.accepted)}"
  Files.download(Files.from_bytes("blended-plan.csv", "text/csv", sheet))
}

fn download_report() {
  page = report(shown.current, shown.study)
  Files.download(Files.from_bytes("blended-plan-report.html", "text/html", page))
}
