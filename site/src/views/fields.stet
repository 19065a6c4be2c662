// Fields for dates and timecodes. Each keeps what's half typed to itself.
import time { Date }
import ../desk
import ../rules/dates { plausible }
import ../rules/questions { EventQuestion }
import ../rules/span { Second }
import ../rules/timecode

// A date that's blank or unfinished counts as no date, which never lets footage go.
pub view DateField(label: Str, date: Date?, hint: Str = "", on.commit: Date?) {
  var typed = date

  // This also puts back a date whose change was refused.
  task follow_date {
    restart on date, @typed

    if date == plausible(@typed) { return }
    await next_draw()  // An impossible day stays in the field unless its value is seen to change.
    @typed = date
  }

  <label>
    {label}
    <input
      type="date"
      aria-label={label}
      max="9999-12-31"
      value={edit @typed}
      on.input={on.commit(plausible(@typed))}
    />
    if @typed is not none and plausible(@typed) is none {
      <small class="warning">"A year before 1900 counts as no date."</small>
    } else if not hint.is_empty() {
      <small>{hint}</small>
    }
  </label>
}

// Asks whether something has ended, and if so, when.
pub view EventField(question: EventQuestion, date: Date?, on.commit: Date?) {
  var is_yes = date is not none

  task follow_date {
    restart on date, @is_yes

    if date is not none { @is_yes = true }
  }

  fn say_no() {
    @is_yes = false
    on.commit(none)
  }

  live hint = match date {
    none => "Until it has a date, this counts as “{question.no}”."
    some(day) if day > desk.today => "Until that day comes, this counts as “{question.no}”."
    some(_) => ""
  }

  <fieldset class="event">
    <legend>{question.text}</legend>
    <div class="segmented">
      <button type="button" aria-pressed={not @is_yes} on.click={say_no()}>{question.no}</button>
      <button type="button" aria-pressed={@is_yes} on.click={@is_yes = true}>{question.yes}</button>
    </div>
    if @is_yes {
      <DateField label="{question.yes} on" date={date} hint={@hint} on.commit={on.commit(value)}/>
    }
  </fieldset>
}

// A time that's refused is put back at once, so the field never shows one that isn't in use.
pub view TimecodeField(label: Str, seconds: Second, least: Int, most: Int, on.commit: Second) {
  action complain() {
    restart if running

    await sleep(6s)
  }

  fn commit(typed: Str) {
    complain.stop()
    if timecode.read_between(typed, least, most) is some(second) {
      on.commit(second)
    } else {
      complain()
    }
  }

  <label class="timecode-field">
    {label}
    <input
      class="timecode"
      aria-label={label}
      autocomplete="off"
      value={timecode.write(seconds)}
      on.change={commit(value)}
    />
    if complain.running {
      <small role="alert">
        "{timecode.ask_between(least, most)} It's still {timecode.write(seconds)}."
      </small>
    }
  </label>
}
