// The field for the gap between the two pipes.
import ../book
import ../rules/gap

// Text that isn't a gap stays in the field, as `refused`, so that it can be corrected. The gap is
// read at Enter or on leaving the field, or else 6.3 would pass through 6 as it's typed.
pub view GapField(edit refused: Text?) {
  live given = book.query.gap

  // Back may bring another gap, and the field has to show it.
  task forget_refusal {
    restart on @given

    @refused = none
  }

  fn enter(typed: Str) {
    measured = gap.read(typed)
    @refused = if measured is none and not typed.is_blank() { typed } else { none }
    if @refused is none and measured != @given { book.give_gap(measured) }
  }

  <div class="gap-field">
    <label for="gap">"The gap"</label>
    <span class="input">
      <input
        id="gap"
        autocomplete="off"
        autocapitalize="none"
        enterkeyhint="done"
        aria-describedby="gap-note"
        aria-invalid={@refused is not none}
        value={@refused else (@given.map(gap.write) else "")}
        on.change={enter(value)}
      />
      <span>"in"</span>
    </span>
    <p id="gap-note" class="aside" class.refused={@refused is not none} role="status">
      if @refused is not none {
        "Not taken. Give whole sixteenths, from 1/16 to 120 in."
      } else if @given is not none and book.query.gap_to_fill() is none {
        "Not used yet. The gap needs both pipes fully described."
      } else {
        "Between the pipes’ ends, such as 14 3/8 or 14.375."
      }
    </p>
  </div>
}
