// Each range is a tower, as tall as the date that it's kept until. The day of the advice is a line
// across them, and whatever is below that line may go.
import ../rules/chart
import ../rules/schedule { Range }
import ../rules/wording
import ../state/desk
import ../state/outlook
import ../state/playhead
import ./swipes { Sideways }
import ./timeline { Along, second_at }

live years = chart.years_for(outlook.advice, desk.dossier.recorded)
live line_height = @years.height_of_day(outlook.advice.today)

pub view Skyline() {
  var is_scrubbing = false
  live gesture = swipes.gesture(playhead.second, on.drag: playhead.seek(value))

  <Sideways
    gesture={@gesture}
    class="skyline"
    role="img"
    aria-label="A chart of the keep-until dates in the table of ranges"
    on.pointerdown={
      @is_scrubbing = event.button == 0
      if @is_scrubbing { @gesture.offer(second_at(event)) }
    }
    on.pointermove={if @is_scrubbing { @gesture.offer(second_at(event)) }}
    on.pointerup={@is_scrubbing = false}
    on.pointercancel={@is_scrubbing = false}
  >
    <div class="sky" style.bottom="{chart.top_of_dates}%"><span>"No end"</span></div>
    for year in @years.labeled() {
      height = @years.height_of_year(F64(year))
      <div
        class="year"
        class.crowded={(height - @line_height).abs() < 8.0}
        style.bottom="{height}%"
      >
        <span>"{year}"</span>
      </div>
    }
    <BeatenClocks/>
    for range in chart.back_to_front(outlook.advice) key range.span.from { <Tower range={range}/> }
    <div class="today" style.bottom="{@line_height}%">
      <span>
        if outlook.is_forecast { "{outlook.advice.today.year}" } else { "Today" }
      </span>
    </div>
  </Sideways>
}

view Tower(range: Range) {
  live height = @years.height(range.reason.until())

  <Along
    span={range.span}
    least_pixels={chart.least_pixels(outlook.advice.action(range))}
    class="tower"
    data-action={outlook.advice.action(range)}
    class.endless={range.reason.until() is not :day(_)}
    class.current={range.span.has(playhead.second)}
    class.low={@height < 12.0}
    style.height="{@height}%"
  >
    <b>
      match range.reason.until() {
        :day(last_day) => "{last_day.year}"
        :open_ended => "∞"
        :held => "Hold"
      }
    </b>
    if range.reason.until() is not :day(_) { <small>{wording.cause(range.reason)}</small> }
  </Along>
}

// Every dated period leaves a line where it ends. Those that lost show inside the towers.
view BeatenClocks() {
  for index, duty in outlook.advice.duties key index {
    if duty.reason.until() is :day(last_day) {
      <Along
        span={duty.span}
        class="beaten"
        style.bottom="{@years.height_of_day(last_day)}%"
      ></Along>
    }
  }
}
