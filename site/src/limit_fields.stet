// Where the analyst sets her limits.
import ./limits { Limit }
import ./session
import ./shown

pub view LimitFields() {
  <div class="limits" role="group" aria-label="Your limits">
    for limit in Limit.all { <Field key={shown.source} limit={limit}/> }
  </div>
}

view Field(limit: Limit) {
  live entry = shown.limits.entry(limit)
  var typed = @entry
  var is_refused = false

  // Undo or another tab may change the limit too.
  task follow_limit {
    restart on @entry

    (@typed, @is_refused) = (@entry, false)
  }

  fn enter() {
    next = shown.limits.with_entry(limit, @typed)
    @is_refused = next is none
    if next is some(limits) { session.set_limits(limits) }
    @typed = @entry
  }

  <div id="limit-{limit.name}">
    <label>
      {limit.label}
      <span class="input">
        <input
          aria-label={limit.label}
          aria-describedby="unit-{limit.name} refusal-{limit.name}"
          placeholder="none"
          autocomplete="off"
          value={edit @typed}
          on.input={@is_refused = false}
          on.change={enter()}
        />
        <span id="unit-{limit.name}">{limit.unit}</span>
      </span>
    </label>
    <p id="refusal-{limit.name}" class="tone-bad" role="status">
      if @is_refused { "Not changed. {limit.advice}" }
    </p>
  </div>
}
