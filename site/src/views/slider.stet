// A slider that shows its number as it's dragged, and reports it once, when it's let go.
pub view Slider(label: Str, amount: Int, least: Int, most: Int, reading: view(Int), on.set: Int) {
  var dragged_to: Int? = none
  live shown = @dragged_to else amount

  // Not every drag ends in a change. If there is one, it comes just after the pointer is lifted.
  action end_drag() {
    restart if running

    await sleep(0s)
    @dragged_to = none
  }

  <label>
    <span>{label} <span class="reading">reading(@shown)</span></span>
    <input
      type="range"
      aria-label={label}
      min={least}
      max={most}
      value={@shown}
      on.input={@dragged_to = value}
      on.change={
        on.set(value)
        @dragged_to = none
      }
      on.pointerup={end_drag()}
      on.pointercancel={end_drag()}
      on.blur={@dragged_to = none}
    />
  </label>
}
