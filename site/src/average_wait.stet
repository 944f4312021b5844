import ./words { Comparison }

pub view AverageWait(average: Comparison) {
  <span class="average">
    "Average wait "<span class="before">{average.before}</span>" "
    <span class="after">
      "→ "<b class="tone-{average.after.tone.name}">{average.after.text}</b>
    </span>
  </span>
}
