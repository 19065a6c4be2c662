// The last three questions: the projects, disputes and films that concern the recording.
import icons { Icon }
import text_search
import widgets/combobox
import ../rules/dossier { Kind, Matter }
import ../rules/questions { EventQuestion, event_question }
import ../rules/sharing { Offer }
import ../rules/timecode
import ../rules/wording
import ../state/desk
import ../state/store
import ../state/today
import ./clips { Clips }
import ./fields { EventField }
import ./once_button { OnceButton }

table heading(kind: Kind) -> Str {
  :project => "When did related projects close?"
  :dispute => "Is a dispute pending?"
  :film    => "Which finished films use it?"
}

table guidance(kind: Kind) -> Str {
  :project => "List the works, courses and campaigns that the footage was shot for or used in."
  :dispute => "List any claim, complaint or inquiry, even one that's settled."
  :film    => "A film needs its source footage, and gets a keep-until date of its own."
}

pub view MattersStep(kind: Kind) {
  var open_id: Int? = none

  fn add() {
    var added = 0
    if not desk.change(it => added = it.add_matter(kind)) { return }
    @open_id = added
    Window.focus("matter-name")
  }

  fn pick(entry: Int) {
    (index, number) = (desk.index, desk.number)
    var picked = 0
    is_done = desk.change_shelf(store.shelf, it => {
      picked = it.pick(index, entry)
      number
    })

    if not is_done { return }
    @open_id = picked
    Window.focus("matter-name")
  }

  <hgroup><h2 id="question" tabindex="-1">{heading(kind)}</h2><p>{guidance(kind)}</p></hgroup>
  if desk.dossier.ids_of(kind).size > 0 {
    <ol class="entries" tabindex="-1">
      for id in desk.dossier.ids_of(kind) {
        matter = desk.dossier.matters.get(id) else continue
        <li>
          <button
            class="plain entry"
            aria-expanded={@open_id == id}
            on.click={@open_id = if @open_id == id { none } else { id }}
          >
            <b>{matter.title()}</b>
            <small>{status(matter)}</small>
            <Icon name={if @open_id == id { icons.chevron_up } else { icons.chevron_down }}/>
          </button>
          if @open_id == id { <MatterEditor id={id} matter={matter}/> }
        </li>
      }
    </ol>
  }
  <OnceButton class="add" on.press={add()}>
    <Icon name={icons.plus}/> "Add a {kind.name}"
  </OnceButton>
  <Picker kind={kind} on.pick={pick(value)}/>
}

// The list draws every option that it's given. Typing finds the rest.
const most_offers = 100

view Picker(kind: Kind, on.pick: Int) {
  var typed = ""
  live offers = sharing.offers(store.shelf, desk.index, kind)
  live matches = @offers.filter(offer => {
    [offer.matter.title(), offer.recordings.join(", ")].any(
      text => text_search.contains(text, @typed)
    )
  })

  fn pick(offer: Offer) {
    @typed = ""
    on.pick(offer.entry)
  }

  if @offers.size > 0 {
    <label>
      "Or pick one from another recording"
      <combobox.Combobox
        aria-label="Or pick one from another recording"
        placeholder="Search by {kind.name} or recording"
        text={@typed}
        options={@matches[..min(@matches.size, most_offers)]}
        on.input={@typed = value}
        on.pick={pick(value)}
      >
        view row(offer) {
          <span class="offer">
            <b>{offer.matter.title()}</b>
            <small>"{status(offer.matter)}, on {offer.recordings.join(", ")}"</small>
          </span>
        }
      </combobox.Combobox>
      if @matches.size > most_offers {
        <small>
          "The first {most_offers} of {@matches.size} are listed. Type to find the rest."
        </small>
      }
    </label>
  }
}

fn question_for(matter: Matter) -> EventQuestion {
  event_question(matter.kind.rule) else panic("every kind of matter has an end")
}

fn status(matter: Matter) -> Text {
  question = question_for(matter)
  match matter.ended {
    none => question.no
    some(day) if day > today.date => "{question.no} until {wording.day(day)}"
    some(day) => "{question.yes} {wording.day(day)}"
  }
}

view MatterEditor(id: Int, matter: Matter) {
  <div class="editor">
    <OtherRecordings id={id}/>
    <label>
      "Name"
      <input
        id="matter-name"
        value={matter.name}
        on.input={desk.change_matter(id, it => it.name = copy value, is_ongoing: true)}
      />
    </label>
    <EventField
      question={question_for(matter)}
      date={matter.ended}
      on.commit={desk.change_matter(id, it => it.ended = value, is_ongoing: true)}
    />
    <StretchTicks id={id}/>
    <Clips id={id} clips={matter.clips}/>
    if not desk.dossier.names_footage(id, matter) {
      <p class="alert warning">"Until you choose some footage, this covers the whole recording."</p>
    }
    <OnceButton class="ghost small remove" on.press={desk.change(it => it.remove_matter(id))}>
      <Icon name={icons.trash_2}/> "Remove this {matter.kind.name}"
    </OnceButton>
  </div>
}

view OtherRecordings(id: Int) {
  live names =
    sharing.others_with(store.shelf, desk.index, id).map(other => desk.advised[other].name)

  if @names.size > 0 {
    <p class="shared">
      <Icon name={icons.link}/>
      <span>
        "Also on {wording.quoted(@names)}. Its name and date are shared. Its footage, and removing it, are for this recording only."
      </span>
    </p>
  }
}

view StretchTicks(id: Int) {
  <fieldset class="ticks">
    <legend>"Which whole stretches does it concern?"</legend>
    for index, stretch in desk.dossier.reel.stretches key index {
      <label>
        <input
          type="checkbox"
          checked={stretch.footage.matters.has(id)}
          on.change={desk.change(
            it => it.reel.describe(index, footage => footage.set_tick(id, checked))
          )}
        />
        <span class="still" data-subject={stretch.footage.subject}></span>
        <span class="name">{stretch.footage.title()}</span>
        <small aria-hidden="true">{timecode.write_span(desk.dossier.reel.span(index))}</small>
      </label>
    }
  </fieldset>
}
