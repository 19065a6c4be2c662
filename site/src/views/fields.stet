// Fields for dates and timecodes. Each keeps what's half typed to itself.
import time { Date }
import ../desk
import ../rules/questions { EventQuestion }
import ../rules/span { Second }
import ../rules/timecode

// A slip such as 1021 for 2021 would expire anything.
fn plausible(typed: Date?) -> Date? {
  if typed is some(day) and day.year >= 1900 { day } else { none }
}

// A date that's blank or unfinished counts as no date, which never lets footage go.
pub view DateField(label: Str, date: Date?, hint: Str = "", on.commit: Date?) {
  var typed = date

  task follow_date {
    restart on date

    if date != plausible(@typed) { @typed = date }
  }

  <label>
    {label}
    <input
      type="date"
      aria-label={label}
      max="9999-12-31"
      value={edit @typed}
      on.input={on.commit(plausible(@typed))}
    />
    if @typed is not none and plausible(@typed) is none {
      <small class="warning">"A year before 1900 counts as no date."</small>
    } else if not hint.is_empty() {
      <small>{hint}</small>
    }
  </label>
}

// Asks whether something has ended, and if so, when.
pub view EventField(question: EventQuestion, date: Date?, on.commit: Date?) {
  var is_yes = date is not none

  task follow_date {
    restart on date

    if date is not none { @is_yes = true }
  }

  fn say_no() {
    @is_yes = false
    on.commit(none)
  }

  live hint = match date {
    none => "Until it has a date, this counts as “{question.no}”."
    some(day) if day > desk.today => "Until that day comes, this counts as “{question.no}”."
    some(_) => ""
  }

  <fieldset class="event">
    <legend>{question.text}</legend>
    <div class="segmented">
      <button type="button" aria-pressed={not @is_yes} on.click={say_no()}>{question.no}</button>
      <button type="button" aria-pressed={@is_yes} on.click={@is_yes = true}>{question.yes}</button>
    </div>
    if @is_yes {
      <DateField label="{question.yes} on" date={date} hint={@hint} on.commit={on.commit(value)}/>
    }
  </fieldset>
}

pub view TimecodeField(label: Str, seconds: Second, least: Int, most: Int, on.commit: Second) {
  var typed = timecode.write(seconds)
  var is_refused = false

  task follow_seconds {
    restart on seconds

    (@typed, @is_refused) = (timecode.write(seconds), false)
  }

  fn commit() {
    entered = timecode.read_between(@typed, least, most)
    @is_refused = entered is none
    if entered is some(second) {
      @typed = timecode.write(second)
      on.commit(second)
    }
  }

  <label>
    {label}
    <input
      class="timecode"
      aria-label={label}
      aria-invalid={@is_refused}
      autocomplete="off"
      value={edit @typed}
      on.change={commit()}
    />
    if @is_refused {
      <small class="danger" role="alert">
        "{timecode.ask_between(least, most)} It's still {timecode.write(seconds)}."
      </small>
    }
  </label>
}
