import widgets/toasts
import ../rules/weight { Grams, Weight }
import ../shown

// A field of kilograms, which sends none when it's emptied. Text that isn't a weight is turned
// down, and the field goes back to `grams`. In a closed week it's just the figure.
pub view WeightField(grams: Int?, label: Str, on.weigh: Grams?) {
  fn enter(typed: Str) {
    if typed.is_blank() { return on.weigh(none) }
    entered = weight.parse(typed) else {
      toasts.show(
        "“{typed}” isn't a weight. Write it like 1.25 or 850g, up to 500 kg.",
        kind: :error,
      )
      return
    }

    on.weigh(entered)
  }

  written = grams.map(it => weight.kilos(it)) else ""

  if not shown.is_closed {
    <input
      class="figure screen-only"
      inputmode="decimal"
      autocomplete="off"
      aria-label={label}
      value={written}
      on.change={enter(value)}
    />
  }

  // The field may hold a figure that's still being typed, which nothing else on paper would count.
  <span class="figure" class.print-only={not shown.is_closed}>{written}</span>
}

// The same for a piece or a tray, which has to weigh something.
pub view RequiredWeightField(grams: Int, label: Str, on.weigh: Weight) {
  fn enter(entered: Grams?) {
    if Weight.of(entered else 0) is some(above_nothing) {
      on.weigh(above_nothing)
    } else {
      toasts.show("It has to weigh something. If it doesn't belong here, remove it.", kind: :error)
    }
  }

  <WeightField grams={grams} label={label} on.weigh={enter(value)}/>
}
