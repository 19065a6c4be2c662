// Raises the line across the chart, to show what could go on a later day.
import icons { Icon }
import ../rules/chart
import ../rules/forecast { advise_as_planned, next_expiry }
import ../rules/wording
import ../state/desk
import ../state/outlook
import ../state/today
import ./swipes { Sideways }

// The slider reaches the chart's last December, by when every running or planned clock has run out.
live years =
  chart.years_for(advise_as_planned(desk.shelved, desk.index, desk.advice), desk.dossier.recorded)

live most_months = (@years.last - today.date.year) * 12 - today.date.month

live expiry = next_expiry(desk.shelved, desk.index, outlook.advice)

live months = today.date.year_month().months_until(outlook.advice.today.year_month())

pub view LookAhead() {
  live gesture = swipes.gesture(
    @months,
    on.drag: outlook.look_ahead(if value == 0 { none } else { today.date.plus_months(value) }),
  )

  <div class="look-ahead">
    <p>
      "Towers rise to their keep-until dates, past any shorter clocks (dotted). "
      <b>"One that ends below the yellow line may go."</b>
    </p>
    <Sideways gesture={@gesture} class="controls">
      <label>
        "Look ahead"
        <input
          type="range"
          min="0"
          max={@most_months}
          aria-valuetext={wording.day(outlook.advice.today)}
          value={@months}
          on.input={@gesture.offer(value)}
        />
      </label>
      <button
        class="ghost icon small"
        aria-label="Back to today"
        data-tip="Back to today"
        disabled={not outlook.is_forecast}
        on.click={outlook.look_ahead(none)}
      >
        <Icon name={icons.rotate_ccw}/>
      </button>
      <button
        class="ghost icon small"
        aria-label="Skip to the next expiry"
        data-tip="Skip to the next expiry"
        disabled={@expiry is none}
        on.click={outlook.look_ahead(@expiry)}
      >
        <Icon name={icons.skip_forward}/>
      </button>
    </Sideways>
  </div>
}
