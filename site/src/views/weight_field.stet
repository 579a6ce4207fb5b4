import widgets/toasts
import ../rules/weight { Grams }

// A field of kilograms, which sends none when it's emptied. Text that isn't a weight is turned
// down, and the field goes back to `grams`.
pub view WeightField(grams: Int?, label: Str, on.weigh: Grams?) {
  fn enter(typed: Str) {
    if typed.is_blank() { return on.weigh(none) }
    entered = weight.parse(typed) else {
      toasts.show(
        "“{typed}” isn't a weight. Write it like 1.25 or 850g, up to 500 kg.",
        kind: :error,
      )
      return
    }

    on.weigh(entered)
  }

  <input
    class="figure"
    inputmode="decimal"
    autocomplete="off"
    aria-label={label}
    value={grams.map(it => weight.kilos(it)) else ""}
    on.change={enter(value)}
  />
}
