// Twelve boxes for the months in which a weed seeds, or grows.
import ../rules/months { Month }

// `prefix` goes before each box's name, to tell it from another picker's on the same form.
pub view MonthPicker(legend: Str, chosen: [Month], prefix: Str = "", on.change: List<Month>) {
  fn set(month: Month, is_on: Bool) {
    on.change(Month.all.filter(other => if other == month { is_on } else { chosen.has(other) }))
  }

  <fieldset>
    <legend>{legend}</legend>
    <div class="months">
      for month in Month.all {
        <label>
          <input
            type="checkbox"
            aria-label="{prefix}{month.label}"
            checked={chosen.has(month)}
            on.change={set(month, checked)}
          />
          {month.short}
        </label>
      }
    </div>
  </fieldset>
}
