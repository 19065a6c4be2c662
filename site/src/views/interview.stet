// The questions that the archivist answers, one step at a time and in any order.
import icons { Icon }
import widgets/tabs
import ../rules/dossier { Kind }
import ../rules/questions { Step }
import ../state/desk
import ./matters_step { MattersStep }
import ./once_button { OnceButton }
import ./recording_step { RecordingStep }
import ./stretches_step { StretchesStep }

var step = Step.recording

pub fn show(step: Step) { @step = step }

pub view Interview() {
  <section id="interview" aria-label="Interview">
    <tabs.Tabs
      id="steps"
      aria-label="Questions"
      items={Step.all}
      selected={@step}
      on.select={show(value)}
    >
      view label(item) { <StepLabel step={item}/> }
    </tabs.Tabs>
    <tabs.Panel id="steps" class="question">
      if @step.kind is some(kind) {
        <MattersStep key={kind} kind={kind}/>
      } else if @step is :recording {
        <RecordingStep/>
      } else {
        <StretchesStep/>
      }
      <footer>
        if @step.kind is some(kind) {
          <ListAnswers kind={kind}/>
        } else {
          <OnceButton class="primary" on.press={advance()}>
            "Next" <Icon name={icons.arrow_right}/>
          </OnceButton>
        }
      </footer>
    </tabs.Panel>
  </section>
}

view StepLabel(step: Step) {
  <span class="mark" class.done={step.is_done(desk.dossier)} aria-hidden="true">
    if step.is_done(desk.dossier) { <Icon name={icons.check}/> } else { "{Int(step) + 1}" }
  </span>
  <span class="step">{step.label}</span>
  if not step.is_done(desk.dossier) { <span class="sr-only">", to do"</span> }
}

// An empty list doesn't mean that there's nothing to list, until the archivist says so.
view ListAnswers(kind: Kind) {
  fn answer(is_complete: Bool) {
    if desk.change(it => it.set_answered(kind, is_complete)) { advance() }
  }

  if not desk.dossier.answered.has(kind) {
    <p class="muted">"Nothing may go until you say that this list is complete."</p>
  }
  <OnceButton class="ghost" on.press={answer(false)}>"I'm not sure"</OnceButton>
  <OnceButton class="primary" on.press={answer(true)}>
    if desk.dossier.ids_of(kind).is_empty() { "There are none" } else { "That's all of them" }
    <Icon name={icons.arrow_right}/>
  </OnceButton>
}

// The focus goes to the new question, so that it's read out, and a held key can't answer it.
pub fn begin(step: Step) {
  @step = step
  Window.focus("question")
  Window.scroll_into_view("steps")
}

// After the last question comes the advice.
fn advance() {
  if Step.all.get(Int(@step) + 1) is some(next) { begin(next) } else { Window.scroll_to("board") }
}
