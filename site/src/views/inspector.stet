// Explains the second under the playhead: every reason to keep it, and which one wins.
import icons { Icon }
import ../rules/advice { action_for }
import ../rules/reason { Reason }
import ../rules/timecode
import ../rules/wording
import ../state/desk
import ../state/outlook
import ../state/playhead
import ./tables { ActionBadge }

live range = outlook.advice.range_at(playhead.second)

pub view Inspector() {
  <div id="inspector">
    <Monitor/>
    <div class="explanation">
      <header>
        <ActionBadge action={outlook.advice.action(@range)}/>
        <h3>{timecode.write_span(@range.span)}</h3>
        <button
          class="ghost icon small"
          aria-label="Previous range"
          disabled={@range.span.from == 0}
          on.click={playhead.seek(outlook.advice.range_at(@range.span.from - 1).span.from)}
        >
          <Icon name={icons.chevron_left}/>
        </button>
        <button
          class="ghost icon small"
          aria-label="Next range"
          disabled={@range.span.to == desk.length}
          on.click={playhead.seek(@range.span.to)}
        >
          <Icon name={icons.chevron_right}/>
        </button>
      </header>
      <ol aria-label="Clocks on this second, starting with the one that governs">
        for place, reason in outlook.advice.reasons_at(playhead.second) key place {
          <ReasonLine reason={reason} governs={place == 0}/>
        }
      </ol>
    </div>
  </div>
}

view Monitor() {
  live footage = desk.dossier.reel.stretches[desk.dossier.reel.index_at(playhead.second)].footage

  <figure class="still" data-subject={@footage.subject}>
    <figcaption>{timecode.write(playhead.second)}</figcaption>
  </figure>
}

view ReasonLine(reason: Reason, governs: Bool) {
  <li class.governs={governs} data-action={action_for(reason.until(), outlook.advice.today)}>
    <span class="until">{wording.keep_until(reason.until())}</span>
    <span>
      <b>{wording.cause(reason)}</b> " " <span class="why">{wording.explanation(reason)}</span>
    </span>
  </li>
}
