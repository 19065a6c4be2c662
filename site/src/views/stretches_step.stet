// The second question: what each stretch shows. The stretch under the playhead is the open one.
import icons { Icon }
import ../rules/footage { Footage, Subject }
import ../rules/questions { event_question }
import ../rules/span { Span }
import ../rules/timecode
import ../state/desk
import ../state/playhead
import ./fields { EventField, TimecodeField, typed_time }
import ./once_button { OnceButton }

pub view StretchesStep() {
  <hgroup>
    <h2 id="question" tabindex="-1">"What does each stretch show?"</h2>
    <p>"Cut the recording wherever its subject changes."</p>
  </hgroup>
  <ol class="entries">
    for index, stretch in desk.dossier.reel.stretches key index {
      span = desk.dossier.reel.span(index)
      is_open = span.has(playhead.second)
      <li>
        <button class="plain entry" aria-expanded={is_open} on.click={playhead.seek(span.from)}>
          <span class="still" data-subject={stretch.footage.subject}></span>
          <b>{stretch.footage.title()}</b>
          <small>{timecode.write_span(span)}</small>
        </button>
        if is_open {
          <StretchEditor index={index} span={span} footage={stretch.footage}/>
        }
      </li>
    }
  </ol>
}

view StretchEditor(index: Int, span: Span, footage: Footage) {
  <div class="editor">
    <SubjectPicker
      chosen={footage.subject}
      on.pick={desk.change(it => it.reel.describe(index, shown => shown.set_subject(value)))}
    />
    if event_question(footage.subject.rule) is some(question) {
      <EventField
        key={footage.subject}
        question={question}
        date={footage.event}
        on.commit={desk.change(
          it => it.reel.describe(index, shown => shown.event = value),
          is_ongoing: true,
        )}
      />
    }
    <label>
      "Name"
      <input
        placeholder={footage.subject.rule.title}
        value={footage.name}
        on.input={desk.change(
          it => it.reel.describe(index, shown => shown.name = copy value),
          is_ongoing: true,
        )}
      />
    </label>
    if span.seconds() > 1 { <SplitForm span={span}/> }
    if span.to < desk.length { <Ending index={index} span={span}/> }
  </div>
}

view SubjectPicker(chosen: Subject, on.pick: Subject) {
  <fieldset class="subjects">
    <legend class="sr-only">"It shows"</legend>
    for subject in Subject.all {
      <label data-tip={subject.examples}>
        <input
          type="radio"
          name="subject"
          id={if subject == chosen { "chosen-subject" } else { none }}
          checked={subject == chosen}
          on.change={on.pick(subject)}
        />
        <span class="still" data-subject={subject}></span>
        {subject.rule.title}
      </label>
    }
  </fieldset>
}

// The split is offered at the playhead, or halfway if that's at the start of the stretch.
view SplitForm(span: Span) {
  live offered = if playhead.second > span.from {
    playhead.second
  } else {
    (span.from + span.to) / 2
  }

  var typed = timecode.write(@offered)
  var is_refused = false
  live typing =
    typed_time("Subject changes at", "The stretch is still {timecode.write_span(span)}.")

  task follow_playhead {
    restart on @offered

    @typing.abandon()
    (@typed, @is_refused) = (timecode.write(@offered), false)
  }

  // The focus may only be on its way to the button.
  action leave() {
    restart if running

    await sleep(0s)
    @typing.abandon()
  }

  fn split() {
    at = timecode.read_between(@typed, span.from + 1, span.to - 1) else {
      @is_refused = true
      @typing.refuse(timecode.ask_between(span.from + 1, span.to - 1))
      return
    }

    if not desk.change(it => it.reel.split(at)) {
      @typing.refuse()
      return
    }

    @typing.accept()
    playhead.seek(at)
    Window.focus("chosen-subject")
  }

  <form
    class="pair with-button"
    on.submit={split()}
    on.focusout={leave()}
    on.focusin={leave.stop()}
  >
    <label>
      "Subject changes at"
      <input
        class="timecode"
        aria-invalid={@is_refused}
        autocomplete="off"
        value={edit @typed}
        on.input={@typing.set_pending(@typed != timecode.write(@offered))}
      />
    </label>
    <OnceButton class="beside-field"><Icon name={icons.scissors}/> "Cut there"</OnceButton>
    if @is_refused {
      <small class="danger" role="alert">{timecode.ask_between(span.from + 1, span.to - 1)}</small>
    }
  </form>
}

view Ending(index: Int, span: Span) {
  live room = desk.dossier.reel.room_for_edge(index)

  fn move_end(to: Int) {
    playhead.seek(span.from)
    desk.change(it => it.move_edge(index, to))
  }

  <div class="pair with-button">
    <TimecodeField
      label="Ends at"
      seconds={span.to}
      least={@room.0}
      most={@room.1}
      on.commit={move_end(value)}
    />
    <OnceButton class="beside-field" on.press={desk.change(it => it.reel.join(index))}>
      <Icon name={icons.merge}/> "Join to the next"
    </OnceButton>
  </div>
}
