// The film strip, and the lanes of projects, disputes and films that run under it.
import page
import ../rules/advice { action_for }
import ../rules/chart
import ../rules/dossier { Kind }
import ../rules/lanes { lanes_for }
import ../rules/questions { Step }
import ../rules/schedule { Duty }
import ../rules/span { Span }
import ../rules/timecode
import ../state/desk
import ../state/outlook
import ../state/playhead
import ./interview
import ./swipes { Sideways }
import ./timeline { Along }

pub view Strip() {
  <div id="strip" class="strip track">
    <span class="heading">"Shows"</span>
    for index, stretch in desk.dossier.reel.stretches key index {
      span = desk.dossier.reel.span(index)
      <Along span={span} class="stretch" data-subject={stretch.footage.subject}>
        <button
          class="plain"
          data-tip="{stretch.footage.title()}, {timecode.write_span(span)}"
          on.click={open(:stretches, span)}
        >
          <span>{stretch.footage.title()}</span>
        </button>
      </Along>
    }
    for range in chart.back_to_front(outlook.advice) key range.span.from {
      action = outlook.advice.action(range)
      if action is :delete {
        <Along span={range.span} class="trimmed"></Along>
      } else {
        <Along
          span={range.span}
          least_pixels={chart.least_pixels(action)}
          class="staying"
          data-action={action}
        ></Along>
      }
    }
    for index in 0..desk.dossier.reel.stretches.size - 1 { <EdgeHandle index={index}/> }
  </div>
}

fn open(step: Step, span: Span) {
  playhead.seek(span.from)
  interview.show(step)
}

// Where the pointer and the edge were when a drag began.
data Grab { client_x: F64, second: Int }

// Drags the edge at the end of a stretch. The interview's "Ends at" does the same from the
// keyboard.
view EdgeHandle(index: Int) {
  live span = desk.dossier.reel.span(index)
  var grab: Grab? = none
  live gesture = swipes.gesture(@span.to, on.drag: move_to(value))

  fn move_to(second: Int) {
    playhead.seek(@span.from)
    desk.change_afresh(it => it.move_edge(index, second))
  }

  fn drag(client_x: F64) {
    start = @grab else return
    strip = page.rect("#strip") else return
    seconds = (client_x - start.client_x) / strip.width * F64(desk.length)
    @gesture.offer(start.second + seconds.round().to_int_clamped(-desk.length, desk.length))
  }

  <Sideways
    gesture={@gesture}
    class="edge"
    class.held={@grab is not none}
    aria-hidden="true"
    style.left="{chart.percent(@span.to, desk.length)}%"
    on.pointerdown={
      if event.button == 0 { @grab = Grab { client_x: event.client_x, second: @span.to } }
    }
    on.pointermove={drag(event.client_x)}
    on.pointerup={@grab = none}
    on.pointercancel={@grab = none}
  >
    <span>{timecode.write(@span.to)}</span>
  </Sideways>
}

pub view Lanes(kind: Kind) {
  <div class="track" data-kind={kind}>
    <span class="heading">{kind.plural}</span>
    for number, lane in lanes_for(outlook.advice, kind) key number {
      <div class="lane">
        for duty in lane key duty.span.from { <Bar duty={duty} step={Step.asking_about(kind)}/> }
      </div>
    }
  </div>
}

view Bar(duty: Duty, step: Step) {
  <Along
    span={duty.span}
    class="bar"
    data-action={action_for(duty.reason.until(), outlook.advice.today)}
  >
    <button
      class="plain"
      data-tip="{duty.reason.about()}, {timecode.write_span(duty.span)}"
      on.click={open(step, duty.span)}
    >
      <span>{duty.reason.about()}</span>
    </button>
  </Along>
}
