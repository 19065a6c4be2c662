// The questions that the archivist answers, one step at a time and in any order.
import icons { Icon }
import widgets/tabs
import ../desk
import ../rules/questions { Step }
import ./recording_step { RecordingStep }
import ./stretches_step { StretchesStep }

var step = Step.recording

pub fn show(step: Step) { @step = step }

pub view Interview() {
  <section id="interview" aria-label="Interview">
    <tabs.Tabs
      id="steps"
      aria-label="Questions"
      items={Step.all}
      selected={@step}
      on.select={show(value)}
    >
      view label(item) { <StepLabel step={item}/> }
    </tabs.Tabs>
    <tabs.Panel id="steps" class="question">
      match @step {
        :recording => <RecordingStep/>
        :stretches => <StretchesStep/>
      }
      <footer>
        <button class="primary" on.click={advance()}>
          "Next" <Icon name={icons.arrow_right}/>
        </button>
      </footer>
    </tabs.Panel>
  </section>
}

view StepLabel(step: Step) {
  <span class="mark" class.done={step.is_done(desk.dossier)} aria-hidden="true">
    if step.is_done(desk.dossier) { <Icon name={icons.check}/> } else { "{Int(step) + 1}" }
  </span>
  <span class="step">{step.label}</span>
  if not step.is_done(desk.dossier) { <span class="sr-only">", to do"</span> }
}

// After the last question comes the advice.
fn advance() {
  if Step.all.get(Int(@step) + 1) is some(next) {
    @step = next
    Window.scroll_into_view("steps")
  } else {
    Window.scroll_to("board")
  }
}
