// The report that's exported: one HTML file that needs nothing else, to send round or print.
import markup
import ./averages { Average }
import ./blended { Assignment }
import ./breaches
import ./drawing { Pin, sketch_chain }
import ./effect { Effect }
import ./geometry { Grid }
import ./labels { Label, labels_for }
import ./lessons
import ./scores { Scores }
import ./story
import ./strand { stops_of }
import ./study { Study, Swap, Trip }
import ./words { Comparison, Figure }
import ./work { Work }

const style: Html = embed "report_style.html"
const map_width = 460.0
const map_height = 340.0

pub fn report(work: Work, study: Study) -> Text {
  headings = lessons.headings(study)
  examples = work.examples.map(chain => example(work, study, chain, headings[chain].title))
  examples_heading: Html = if examples.is_empty() { "" } else { "<h2>Instructive examples</h2>" }
  chains = study.chains().map(chain => chain_row(work, study, chain))
  riders = blended.assignments(study, work.accepted).map(line => rider_row(line))
  page: Html = """
    <!doctype html>
    <html lang="en">
    <meta charset="utf-8">
    <meta name="viewport" content="width=device-width, initial-scale=1">
    <title>{work.title}: blended dispatch plan</title>
    {style}
    <h1>{work.title}</h1>
    {overview(work, study)}
    {examples_heading}
    {examples}
    <h2>Every chain</h2>
    <table>
      <tr><th>Chain</th><th>Verdict</th><th>Waiting</th><th>Empty driving</th><th>Decision</th></tr>
      {chains}
    </table>
    <h2>The blended plan</h2>
    <table>
      <tr><th>Rider</th><th>Driver</th><th>Wait and empty drive</th><th>Chain</th><th>Plan</th></tr>
      {riders}
    </table>
    </html>
    """
  page.text()
}

fn overview(work: Work, study: Study) -> Html {
  scores = Scores.of(study, work.accepted)
  worst_off: Html = match scores.worst_off {
    some(name) => " <small>{name}</small>"
    none => ""
  }

  warning: Html = match blended.stranding_warning(study, work.accepted) {
    some(text) => {
      caveat = scores.waiting_caveat else panic("a blend that strands someone has the caveat")
      "<p class='warning'>{text} {caveat}.</p>"
    }
    none => ""
  }

  limits = work.limits.value
  limits_warning: Html = match breaches.limits_warning(study, work.accepted, limits) {
    some(text) => "<p class='warning'>{text}</p>"
    none => ""
  }

  """
    <p>A blend of two dispatch plans, which accepts {work.accepted.size} of {study.chains().size.with_noun("chain", "chains")}.
    Changes are against the old plan, and waiting is summed over the riders who have a car in both.</p>
    <dl>
      <div><dt>Riders with a car</dt><dd>{scores.served}</dd></div>
      <div><dt>Waiting</dt><dd>{toned(scores.waiting)}</dd></div>
      <div><dt>Empty driving</dt><dd>{toned(scores.driving)}</dd></div>
      <div><dt>Worst delay</dt><dd>{toned(scores.worst_delay)}{worst_off}</dd></div>
    </dl>
    {average_line(scores.average_wait)}
    <p>{limits.sentence()}</p>
    {limits_warning}
    {warning}
    """
}

fn example(work: Work, study: Study, chain: Size, title: Str) -> Html {
  steps = study.swaps(chain).map(swap => step(study, swap))
  written = work.notes.get(chain) else ""
  note: Html = if written.is_blank() { "" } else { "<blockquote>{written}</blockquote>" }

  """
    <article>
      {small_map(study, chain)}
      <div>
        <h3>Chain {words.letter(chain)}: {title} <small>{decision(work, chain)}</small></h3>
        <p>{story.summary(study, chain)}</p>
        {average_line(Average.of_chain(study, chain).map(words.average_figures))}
        <ol>{steps}</ol>
        <p>{story.ending(study, chain) else ""}</p>
        {note}
      </div>
    </article>
    """
}

fn average_line(average: Comparison?) -> Html {
  shown = average else return ""
  "<p class='average'>Average wait {shown.before} → {toned(shown.after)}</p>"
}

fn step(study: Study, swap: Swap) -> Html {
  """
    <li>{story.step(study, swap)}<br>
    <small><span class="old">Old: {trip_text(swap.old_trip)}</span> <span class="new">New: {trip_text(swap.new_trip)}</span></small></li>
    """
}

// The chain alone, as it would be if it were accepted.
fn small_map(study: Study, chain: Size) -> Html {
  corners = stops_of(study, chain).map(stop => stop.corner(study))
  grid = Grid.around(corners, across: map_width, down: map_height)
  sketch = sketch_chain(study, chain, study.untangled.plans.new_plan, grid)
  var shapes = List<Html>()
  for route in sketch.routes {
    shapes.push("<path class='{route.side.name}' d='{route.path()}'/>")
  }

  for pin in sketch.pins { shapes.push(pin_shape(pin)) }
  for label in labels_for(sketch.pins, 1.0, across: map_width) { shapes.push(label_shape(label)) }

  """
    <figure>
      <svg viewBox="0 0 {map_width.to_fixed(0)} {map_height.to_fixed(0)}" role="img" aria-label="The chain’s routes">{shapes}</svg>
      <figcaption>■ car ● rider <span class="old">┅ old route</span> <span class="new">━ new route</span></figcaption>
    </figure>
    """
}

fn pin_shape(pin: Pin) -> Html {
  radius = if pin.is_rider() { 9 } else { 3 }
  "<rect class='{pin.status.name}' transform='translate({pin.at.text()})' x='-9' y='-9' width='18' height='18' rx='{radius}'/>"
}

fn label_shape(label: Label) -> Html {
  (x, y) = (label.at.x.to_fixed(1), (label.at.y + 5.0).to_fixed(1))
  width = label.fitted_width else return "<text x='{x}' y='{y}'>{label.text}</text>"
  "<text x='{x}' y='{y}' textLength='{width.to_fixed(1)}' lengthAdjust='spacingAndGlyphs'>{label.text}</text>"
}

fn chain_row(work: Work, study: Study, chain: Size) -> Html {
  effect = Effect.of(study, chain)
  wait = toned(words.wait_figure(effect))
  driving = toned(words.driving_figure(effect.meters_change, effect.stranded))
  "<tr><td>{words.letter(chain)}</td><td>{effect.verdict().label}</td><td>{wait}</td><td>{driving}</td><td>{decision(work, chain)}</td></tr>\n"
}

fn rider_row(line: Assignment) -> Html {
  driver = toned(
    if line.is_stranded {
      Figure { text: "Stranded", tone: :bad }
    } else {
      Figure { text: line.driver, tone: :plain }
    }
  )
  "<tr><td class='name'>{line.rider}</td><td class='name'>{driver}</td><td>{trip_text(line.trip)}</td><td>{line.chain}</td><td>{line.plan}</td></tr>\n"
}

fn decision(work: Work, chain: Size) -> Str {
  if work.accepted.has(chain) { "Accepted" } else { "Not accepted" }
}

fn trip_text(trip: Trip?) -> Text {
  trip.map(it => "{words.duration(it.wait)} wait, {words.distance(it.meters)}") else "no car"
}

fn toned(figure: Figure) -> Html { "<span class='{figure.tone.name}'>{figure.text}</span>" }
