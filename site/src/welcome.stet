// What's shown until a chain is selected: what a chain is, and which ones to start with.
import ./chain_panel { open_panel }
import ./shown
import ./words

pub view Welcome() {
  changed = shown.study.untangled.chains.sum(chain => chain.size)
  chains = shown.study.chains().size

  <section class="panel" id="welcome">
    if chains == 0 {
      <h2>"Nothing to untangle"</h2>
      <p>
        "Both plans send the same cars. Load two that differ, or pick an invented moment above."
      </p>
    } else {
      <h2>
        "{changed.with_noun("difference", "differences")}, in {chains.with_noun("chain", "chains")}"
      </h2>
      <p>
        "When the "
        <b class="new-plan">"new plan"</b>
        " gives a rider another car, the car from the "
        <b class="old-plan">"old plan"</b>
        " may go on to displace the next. No two chains share a rider or a car, so you can accept any mix of them."
      </p>
      <ul>
        for example in shown.suggestions {
          <li>
            <button
              class="plain"
              aria-label={example.lesson.title}
              on.click={open_panel(example.chain)}
            >
              <span class="letter" class.accepted={shown.accepted.has(example.chain)}>
                {words.letter(example.chain)}
              </span>
              <span>
                <b>{example.lesson.title}</b>
                <small>{shown.headings[example.chain].gist}</small>
              </span>
            </button>
          </li>
        }
      </ul>
    }
  </section>
}
