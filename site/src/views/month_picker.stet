// Twelve boxes for the months in which a weed seeds.
import ../rules/months { Month }

pub view MonthPicker(chosen: [Month], on.change: List<Month>) {
  fn set(month: Month, is_on: Bool) {
    on.change(Month.all.filter(other => if other == month { is_on } else { chosen.has(other) }))
  }

  <fieldset>
    <legend>"Seeding months"</legend>
    <div class="months">
      for month in Month.all {
        <label>
          <input
            type="checkbox"
            aria-label={month.label}
            checked={chosen.has(month)}
            on.change={set(month, checked)}
          />
          {month.short}
        </label>
      }
    </div>
  </fieldset>
}
