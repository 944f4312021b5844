// The selected chain, step by step.
import icons { Icon }
import ./average_wait { AverageWait }
import ./averages { Average }
import ./breaches
import ./effect { Effect }
import ./selection
import ./session
import ./shown
import ./story
import ./study { Swap, Trip }
import ./words

// Moving the focus also scrolls to the panel, which may be out of sight on a phone.
pub fn open_panel(chain: Size) {
  selection.select(chain)
  Window.focus("chain-panel")
}

pub view ChainPanel(chain: Size) {
  effect = Effect.of(shown.study, chain)
  swaps = shown.study.swaps(chain)
  longest =
    swaps.map(swap => max(swap.old_trip?.wait else 0, swap.new_trip?.wait else 0)).max() else 0

  <section class="panel" id="chain-panel" tabindex="-1" aria-label="Chain {words.letter(chain)}">
    <Heading chain={chain} effect={effect}/>
    <p class="summary" class.warning-box={effect.stranded > 0}>
      {story.summary(shown.study, chain)}
    </p>
    if Average.of_chain(shown.study, chain) is some(average) {
      <p class="average-line"><AverageWait average={words.average_figures(average)}/></p>
    }
    for reason in breaches.reasons(shown.study, chain, shown.limits) {
      <p class="over tone-bad">{reason}</p>
    }
    <div class="columns-key" aria-hidden="true">
      <span><b class="old-plan">"Old"</b>" / "<b class="new-plan">"New"</b></span>
      <span>"Wait"</span>
      <span>"Empty"</span>
    </div>
    <ol>
      for swap in swaps { <Step swap={swap} longest={longest}/> }
    </ol>
    if story.ending(shown.study, chain) is some(ending) { <p class="ending">{ending}</p> }
    <ExampleFields chain={chain}/>
  </section>
}

view ExampleFields(chain: Size) {
  is_example = shown.examples.has(chain)

  <footer>
    <label>
      <input type="checkbox" checked={is_example} on.change={session.toggle_example(chain)}/>
      "Export as an example"
    </label>
    if is_example {
      <input
        aria-label="Note for the report"
        placeholder="Add a note for the report"
        maxlength="300"
        value={shown.notes.get(chain) else ""}
        on.input={session.write_note(chain, value)}
      />
    }
  </footer>
}

view Heading(chain: Size, effect: Effect) {
  is_accepted = shown.accepted.has(chain)
  verdict = effect.verdict()

  <header>
    <h2>
      <span class="letter" class.accepted={is_accepted}>{words.letter(chain)}</span>
      <span class="verdict-{verdict.name}">{verdict.label}</span>
    </h2>
    <div class="segmented" role="group" aria-label="Plan for this chain">
      <button
        class="small"
        aria-pressed={not is_accepted}
        on.click={if is_accepted { session.flip(chain) }}
      >
        "Keep old"
      </button>
      <button
        class="small"
        aria-pressed={is_accepted}
        on.click={if not is_accepted { session.flip(chain) }}
      >
        "Take new"
      </button>
    </div>
    <button class="ghost icon small" aria-label="Close chain" on.click={selection.select(none)}>
      <Icon name={icons.x}/>
    </button>
  </header>
}

view Step(swap: Swap, longest: Int) {
  <li class.stranded={swap.strands()}>
    <span class="sentence">{story.step(shown.study, swap)}</span>
    <div class="waits">
      <WaitBar plan="Old" trip={swap.old_trip} longest={longest} class="old-plan"/>
      <WaitBar plan="New" trip={swap.new_trip} longest={longest} class="new-plan"/>
    </div>
  </li>
}

// With no car there's no end to the wait, so that bar runs off the scale and isn't drawn as zero.
view WaitBar(plan: Str, trip: Trip?, longest: Int, ...div) {
  <div ...>
    <span class="sr-only">"{plan} plan:"</span>
    if trip is some(it) {
      <span class="bar" style.width="{it.wait * 80 / max(longest, 1)}%"></span>
      <span class="wait">{words.duration(it.wait)}</span>
      <span class="meters">{words.distance(it.meters)}</span>
    } else {
      <span class="bar endless"></span>
      <span class="wait">"no car"</span>
    }
  </div>
}
