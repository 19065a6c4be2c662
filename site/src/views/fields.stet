// Fields for dates and timecodes. Each keeps what's half typed to itself.
import browser
import page
import time { Date }
import widgets/toasts
import ../rules/dates { plausible }
import ../rules/questions { EventQuestion }
import ../rules/span { Second }
import ../rules/timecode
import ../state/today

fn new_id() -> HtmlName { "field-{page.uuid()}" }

// A page holds back a new value from a date or a number that's being typed in. What's left in the
// field would then be saved over another tab's change, so this writes the value in at once. It
// doesn't ask for `:focus` first, which nothing has in a tab that's behind another.
fn overwrite(id: Str, text: Str) {
  if document.get_element_by_id(id)?.as<HTMLInputElement>() is some(field) { field.value = text }
}

// Keeps the field that has this `id` up to date with a number, even while it has the cursor.
pub helper followed_number(number: Int?) {
  pub var id = new_id()

  task follow_number {
    restart on number

    overwrite(@id, number.map(it => "{it}") else "")
  }
}

// A date that's blank or unfinished counts as no date, which never lets footage go.
pub view DateField(label: Str, date: Date?, hint: Str = "", on.commit: Date?) {
  var typed = date
  var id = new_id()

  // This also puts back a date whose change was refused.
  task follow_date {
    restart on date, @typed

    if date == plausible(@typed) { return }
    overwrite(@id, date.map(day => "{day}") else "")
    @typed = date
  }

  <label>
    {label}
    <input
      id={@id}
      type="date"
      aria-label={label}
      max="9999-12-31"
      value={edit @typed}
      on.input={on.commit(plausible(@typed))}
    />
    if @typed is not none and plausible(@typed) is none {
      <small class="warning">"A year before 1900 counts as no date."</small>
    } else if not hint.is_empty() {
      <small>{hint}</small>
    }
  </label>
}

// Asks whether something has ended, and if so, when.
pub view EventField(question: EventQuestion, date: Date?, on.commit: Date?) {
  var is_yes = date is not none

  task follow_date {
    restart on date, @is_yes

    if date is not none { @is_yes = true }
  }

  fn say_no() {
    @is_yes = false
    on.commit(none)
  }

  live hint = match date {
    none => "Until it has a date, this counts as “{question.no}”."
    some(day) if day > today.date => "Until that day comes, this counts as “{question.no}”."
    some(_) => ""
  }

  <fieldset class="event">
    <legend>{question.text}</legend>
    <div class="segmented">
      <button type="button" aria-pressed={not @is_yes} on.click={say_no()}>{question.no}</button>
      <button type="button" aria-pressed={@is_yes} on.click={@is_yes = true}>{question.yes}</button>
    </div>
    if @is_yes {
      <DateField label="{question.yes} on" date={date} hint={@hint} on.commit={on.commit(value)}/>
    }
  </fieldset>
}

// The page may move on at once, so this notice outlasts its field. It stays until it's dismissed,
// or until that field takes a time.
action show_notice(label: Text, detail: Text) {
  restart if running for label

  text = "Your time for “{label}” wasn't used. {detail}"
  _ = await toasts.show_with_button(text, "OK", kind: :error, duration: 0s)
}

// Sees that what's typed in a time field is either used or gets a notice, even if the field is
// removed. `still` is a sentence that says what holds without it.
pub helper typed_time(label: Str, still: Str) {
  var is_pending = false

  task watch_for_removal {
    run while @is_pending

    on_exit(() => if @is_pending { show_notice(label, still) })
    await until false
  }

  pub fn set_pending(is_pending: Bool) { @is_pending = is_pending }

  pub fn accept() {
    @is_pending = false
    show_notice.stop_for(label)
  }

  pub fn refuse(hint: Str = "") {
    @is_pending = false
    show_notice(label, "{still} {hint}".trim())
  }

  pub fn abandon() {
    if @is_pending { refuse() }
  }
}

// A time that's refused is put back at once, so the field never shows one that isn't in use.
pub view TimecodeField(label: Str, seconds: Second, least: Int, most: Int, on.commit: Second) {
  live written = timecode.write(seconds)
  var typed = @written
  var sent: Second? = none
  live typing = typed_time(label, "It's still {@written}.")

  // Even a good time is refused if another tab has got there first.
  task follow_time {
    restart on seconds, @sent

    match @sent.take() {
      some(second) if second == seconds => @typing.accept()
      some(_) => @typing.refuse()
      none => @typing.abandon()
    }

    @typed = @written
  }

  action show_hint() {
    restart if running

    await sleep(6s)
  }

  // The hint is where the archivist is looking, but it's brief, and goes with the field if the page
  // moves on. So a refusal also gets a notice, which stays.
  fn refuse() {
    @typing.refuse(timecode.ask_between(least, most))
    @typed = @written
    show_hint()
  }

  fn commit() {
    show_hint.stop()
    if timecode.read_between(@typed, least, most) is some(second) {
      @typing.set_pending(false)
      on.commit(second)
      @sent = second
    } else {
      refuse()
    }
  }

  <label class="timecode-field">
    {label}
    <input
      class="timecode"
      aria-label={label}
      autocomplete="off"
      value={edit @typed}
      on.input={@typing.set_pending(@typed != @written)}
      on.change={commit()}
    />
    if show_hint.running {
      <small role="alert">"{timecode.ask_between(least, most)} It's still {@written}."</small>
    }
  </label>
}
