// Every chain in a table, with a switch to accept each.
import browser
import fields
import icons { Icon }
import extra/data_table
import ./breaches
import ./chain_panel { open_panel }
import ./delays { Worst }
import ./effect { Effect, Verdict, easy_wins }
import ./selection
import ./session
import ./shown
import ./study { Study }
import ./words { Figure }

// The table sorts by these fields. It puts a blank last either way, so a chain that strands a rider
// is never ranked among the savings.
data Row { chain: Size, verdict: Verdict, riders: Size, wait: Int?, meters: Int, worst: Int }
Row is fields.Fields

fn row_of(study: Study, chain: Size) -> Row {
  effect = Effect.of(study, chain)
  Row {
    chain,
    verdict: effect.verdict(),
    riders: study.untangled.chains[chain].size,
    wait: effect.wait_change,
    meters: effect.meters_change,
    worst: match Worst.of_chain(study, chain) {
      :nobody => 0
      :delayed(_, seconds) => seconds
      :stranded(_) => Int.max_value()
    },
  }
}

// This is style.css's test for when the table scrolls by itself. Otherwise revealing a row would
// scroll the whole page, away from the chain's panel.
const fills_window = "(min-width: 1050px) and (min-height: 620px)"

// Where the table has rows that are scrolled out of its box. Many browsers hide the scroll bar.
type Hidden = nowhere | above | below

fn hidden_in(box: HTMLElement) -> Hidden {
  beyond = F64(box.scroll_height - box.client_height)
  if beyond - box.scroll_top > 1.0 { :below } else if beyond > 1.0 { :above } else { :nowhere }
}

pub view ChainTable() {
  var hidden = Hidden.nowhere
  live rows = shown.study.chains().map(chain => row_of(shown.study, chain))
  live columns = [
    data_table.column("chain", "Chain", width: 146, cell_class: "card-top"),
    data_table.column("riders", "Riders", width: 74, cell_class: "wide-only"),
    data_table.column("wait", "Waiting", width: 108),
    data_table.column("meters", "Empty driving", width: 110),
    data_table.column("worst", "Worst delay", width: 134, cell_class: "wrap"),
    data_table.column("accept", "Accept", width: 58, cell_class: "card-top", has_data: false),
  ]
  live table = data_table.table(@rows, row => "{row.chain}", @columns, is_paged: false)

  fn watch(box: HTMLElement) {
    observer = ResizeObserver(_ => @hidden = hidden_in(box))
    observer.observe(box)
    observer.observe(box.query_selector("table") else panic("the box holds the table"))
    box.on_scroll(_ => @hidden = hidden_in(box))
  }

  // A chain that's selected on the map or by a key may be scrolled out of the table.
  task reveal_selected {
    restart on selection.selected

    chain = selection.selected else return
    if Window.matches_media(fills_window) { Window.reveal_row("chain-table", "{chain}") }
  }

  <section class="chains">
    <header>
      <h2>"{shown.accepted.size} of {@rows.size.with_noun("chain", "chains")} accepted"</h2>
      <div class="segmented" role="group" aria-label="Accept">
        <Preset chains={[]}>"All old"</Preset>
        <Preset chains={easy_wins(shown.study)}>"Easy wins"</Preset>
        <button
          class="small"
          aria-pressed={shown.accepted == shown.best}
          on.click={session.accept_best()}
        >
          "Best blend"
        </button>
        <Preset chains={shown.study.chains()}>"All new"</Preset>
      </div>
    </header>
    <data_table.Table
      table={@table}
      label="Chains"
      id="chain-table"
      class="chain-table"
      empty="The two plans agree on every rider."
      on.mount={watch(element)}
    >
      view cell(row, field) { <Cell row={row} field={field}/> }
    </data_table.Table>
    if @hidden != :nowhere {
      <p class="more">
        <Icon name={if @hidden == :below { icons.arrow_down } else { icons.arrow_up }}/>
        "More chains {@hidden.name}. Scroll to see all {@rows.size}."
      </p>
    }
  </section>
}

view Preset(chains: List<Size>, children: view()) {
  <button
    class="small"
    aria-pressed={shown.accepted == chains}
    on.click={session.accept_only(chains)}
  >
    children()
  </button>
}

view Cell(row: Row, field: Str) {
  effect = Effect.of(shown.study, row.chain)
  is_accepted = shown.accepted.has(row.chain)

  match field {
    "chain" => <button
      class="plain row-link chain-name"
      aria-label="Chain {words.letter(row.chain)}, {row.verdict.label}"
      aria-current={selection.selected == row.chain}
      on.click={open_panel(row.chain)}
    >
      <span class="letter" class.accepted={is_accepted}>{words.letter(row.chain)}</span>
      <span class="verdict verdict-{row.verdict.name}">{row.verdict.label}</span>
    </button>
    "riders" => "{row.riders}"
    "wait" => <Toned figure={words.wait_figure(effect)}/>
    "meters" => <Toned figure={words.driving_figure(effect.meters_change, effect.stranded)}/>
    "worst" => {
      if breaches.is_over(shown.study, row.chain, shown.limits) {
        <span class="over badge danger">"Over"<span class="sr-only">" your limits:"</span></span>
      }
      <Toned figure={words.worst_figure(Worst.of_chain(shown.study, row.chain))}/>
    }
    else => <input
      type="checkbox"
      role="switch"
      aria-label="Accept chain {words.letter(row.chain)}"
      checked={is_accepted}
      on.change={session.flip(row.chain)}
    />
  }
}

view Toned(figure: Figure) { <span class="tone-{figure.tone.name}">{figure.text}</span> }
