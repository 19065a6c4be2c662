// The film strip, and the lanes of projects, disputes and films that run under it.
import ../desk
import ../rules/advice { action_for }
import ../rules/dossier { Kind }
import ../rules/lanes { lanes_for }
import ../rules/schedule { Duty }
import ../rules/timecode
import ./timeline { Along }

pub view Strip() {
  <div class="strip track">
    <span class="heading">"Shows"</span>
    for index, stretch in desk.dossier.reel.stretches key index {
      span = desk.dossier.reel.span(index)
      <Along span={span} class="stretch" data-subject={stretch.footage.subject}>
        <button
          class="plain"
          data-tip="{stretch.footage.title()}, {timecode.write_span(span)}"
          on.click={desk.seek(span.from)}
        >
          <span>{stretch.footage.title()}</span>
        </button>
      </Along>
    }
    for range in desk.outlook.ranges key range.span.from {
      if desk.outlook.action(range) is :delete { <Along span={range.span} class="trimmed"></Along> }
    }
  </div>
}

pub view Lanes(kind: Kind) {
  <div class="track" data-kind={kind}>
    <span class="heading">{kind.plural}</span>
    for number, lane in lanes_for(desk.outlook, kind) key number {
      <div class="lane">
        for duty in lane key duty.span.from { <Bar duty={duty}/> }
      </div>
    }
  </div>
}

view Bar(duty: Duty) {
  <Along
    span={duty.span}
    class="bar"
    data-action={action_for(duty.period.until, desk.outlook.today)}
  >
    <button
      class="plain"
      data-tip="{duty.period.about}, {timecode.write_span(duty.span)}"
      on.click={desk.seek(duty.span.from)}
    >
      <span>{duty.period.about}</span>
    </button>
  </Along>
}
