// The last three questions: the projects, disputes and films that concern the recording.
import icons { Icon }
import ../desk
import ../rules/dossier { Kind, Matter }
import ../rules/questions { EventQuestion, event_question }
import ../rules/timecode
import ../rules/wording
import ./clips { Clips }
import ./fields { EventField }

table heading(kind: Kind) -> Str {
  :project => "When did related projects close?"
  :dispute => "Is a dispute pending?"
  :film    => "Which finished films use it?"
}

table guidance(kind: Kind) -> Str {
  :project => "List the works, courses and campaigns that the footage was shot for or used in."
  :dispute => "List any claim, complaint or inquiry, even one that's settled."
  :film    => "A film needs its source footage, and gets a keep-until date of its own."
}

pub view MattersStep(kind: Kind) {
  var open_id: Int? = none

  fn add() {
    var added = 0
    if not desk.change(it => added = it.add_matter(kind)) { return }
    @open_id = added
    Window.focus("matter-name")
  }

  <hgroup><h2 id="question" tabindex="-1">{heading(kind)}</h2><p>{guidance(kind)}</p></hgroup>
  if desk.dossier.ids_of(kind).size > 0 {
    <ol class="entries" tabindex="-1">
      for id in desk.dossier.ids_of(kind) {
        matter = desk.dossier.matters.get(id) else continue
        <li>
          <button
            class="plain entry"
            aria-expanded={@open_id == id}
            on.click={@open_id = if @open_id == id { none } else { id }}
          >
            <b>{matter.title()}</b>
            <small>{standing(matter)}</small>
            <Icon name={if @open_id == id { icons.chevron_up } else { icons.chevron_down }}/>
          </button>
          if @open_id == id { <MatterEditor id={id} matter={matter}/> }
        </li>
      }
    </ol>
  }
  <button class="add" on.click={if event.click_count < 2 { add() }}>
    <Icon name={icons.plus}/> "Add a {kind.name}"
  </button>
}

fn question_for(matter: Matter) -> EventQuestion {
  event_question(matter.kind.rule) else panic("every kind of matter has an end")
}

fn standing(matter: Matter) -> Text {
  question = question_for(matter)
  match matter.ended {
    none => question.no
    some(day) if day > desk.today => "{question.no} until {wording.day(day)}"
    some(day) => "{question.yes} {wording.day(day)}"
  }
}

view MatterEditor(id: Int, matter: Matter) {
  <div class="editor">
    <label>
      "Name"
      <input
        id="matter-name"
        value={matter.name}
        on.input={desk.change_matter(id, it => it.name = copy value, is_ongoing: true)}
      />
    </label>
    <EventField
      question={question_for(matter)}
      date={matter.ended}
      on.commit={desk.change_matter(id, it => it.ended = value, is_ongoing: true)}
    />
    <StretchTicks id={id}/>
    <Clips id={id} clips={matter.clips}/>
    if not desk.dossier.names_footage(id, matter) {
      <p class="alert warning">"Until you choose some footage, this covers the whole recording."</p>
    }
    <button
      class="ghost small remove"
      on.click={if event.click_count < 2 { desk.change(it => it.remove_matter(id)) }}
    >
      <Icon name={icons.trash_2}/> "Remove this {matter.kind.name}"
    </button>
  </div>
}

view StretchTicks(id: Int) {
  <fieldset class="ticks">
    <legend>"Which whole stretches does it concern?"</legend>
    for index, stretch in desk.dossier.reel.stretches key index {
      <label>
        <input
          type="checkbox"
          checked={stretch.footage.matters.has(id)}
          on.change={desk.change(
            it => it.reel.describe(index, footage => footage.link(id, checked))
          )}
        />
        <span class="still" data-subject={stretch.footage.subject}></span>
        <span class="name">{stretch.footage.title()}</span>
        <small aria-hidden="true">{timecode.write_span(desk.dossier.reel.span(index))}</small>
      </label>
    }
  </fieldset>
}
