// A slider that shows its number as it's dragged, and reports it once, when it's let go.
pub view Slider(label: Str, amount: Int, least: Int, most: Int, reading: view(Int), on.set: Int) {
  var dragged_to: Int? = none
  live shown = @dragged_to else amount

  <label>
    <span>{label} <span class="reading">reading(@shown)</span></span>
    <input
      type="range"
      aria-label={label}
      min={least}
      max={most}
      value={@shown}
      on.input={@dragged_to = value}
      on.change={
        on.set(value)
        @dragged_to = none
      }
      on.blur={@dragged_to = none}
    />
  </label>
}
