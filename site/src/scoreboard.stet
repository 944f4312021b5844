// The blended plan's figures, against the old plan's.
import ./average_wait { AverageWait }
import ./limits { Limits }
import ./shown
import ./words { Figure }

pub view Scoreboard() {
  scores = shown.scores

  <dl class="scoreboard" aria-live="polite">
    <div id="served">
      <dt>"Riders with a car"</dt>
      <dd class="figure">{scores.served}</dd>
      <dd>
        if scores.stranded_badge is some(badge) { <span class="badge danger">{badge}</span> }
        if scores.picked_up_badge is some(badge) { <span class="badge success">{badge}</span> }
        if scores.stranded_badge is none and scores.picked_up_badge is none {
          "The same riders as the old plan"
        }
      </dd>
    </div>
    <div id="waiting">
      <dt>"Change in waiting"</dt>
      <LargeFigure figure={scores.waiting}/>
      if scores.waiting_caveat is some(caveat) {
        <dd class="tone-bad">{caveat}</dd>
      } else {
        <dd>"For riders with a car in both"</dd>
      }
      if scores.average_wait is some(average) {
        <dd class="average-line"><AverageWait average={average}/></dd>
      }
    </div>
    <div id="driving">
      <dt>"Change in empty driving"</dt>
      <LargeFigure figure={scores.driving}/>
      <dd>{scores.driving_span}</dd>
    </div>
    <div id="worst">
      <dt>"Worst delay"</dt>
      <LargeFigure figure={scores.worst_delay}/>
      <dd>{scores.worst_off else "Nobody waits longer"}</dd>
    </div>
  </dl>

  // This line is always there and of one height, so that a warning doesn't push the map down.
  <div class="standing" role="status">
    if shown.limits_warning is some(warning) {
      <p class="limits-warning tone-bad" tabindex="0">{warning}</p>
    } else if shown.limits == Limits {} {
      <p class="muted">"No limits set"</p>
    } else {
      <p class="muted">"Within your limits"</p>
    }
  </div>
}

// A long figure is set smaller, since a second line would push the map down.
view LargeFigure(figure: Figure) {
  <dd class="figure tone-{figure.tone.name}" style.--length={figure.text.char_count()}>
    {figure.text}
  </dd>
}
