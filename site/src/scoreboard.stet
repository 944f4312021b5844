// The blended plan's figures, against the old plan's.
import ./session
import ./words

pub view Scoreboard() {
  totals = session.totals
  driving = words.driving_figure(totals.meters_change, totals.stranded)
  waiting = words.blend_wait_figure(totals)

  <dl class="scoreboard" aria-live="polite">
    <div id="served">
      <dt>"Riders with a car"</dt>
      <dd class="figure">"{totals.served} of {session.study.city.riders.size}"</dd>
      <dd>
        if totals.stranded > 0 {
          <span class="badge danger">"{totals.stranded} stranded"</span>
        }
        if totals.picked_up > 0 {
          <span class="badge success">"{totals.picked_up} newly served"</span>
        }
        if totals.stranded + totals.picked_up == 0 { "The same riders as the old plan" }
      </dd>
    </div>
    <div id="waiting">
      <dt>"Change in waiting"</dt>
      <dd class="figure tone-{waiting.tone.name}">{waiting.text}</dd>
      if totals.stranded > 0 {
        <dd class="tone-bad">"Stranding chains aren’t counted"</dd>
      } else {
        <dd>"For riders with a car in both"</dd>
      }
    </div>
    <div id="driving">
      <dt>"Change in empty driving"</dt>
      <dd class="figure tone-{driving.tone.name}">{driving.text}</dd>
      <dd>
        "{words.distance(totals.meters - totals.meters_change)} → {words.distance(totals.meters)}"
      </dd>
    </div>
  </dl>
}
