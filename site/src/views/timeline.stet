// The recording from left to right, with a playhead that runs through all of its tracks.
import ../rules/chart
import ../rules/dossier { Kind }
import ../rules/span { Span }
import ../rules/timecode
import ../state/desk
import ../state/playhead
import ./skyline { Skyline }
import ./swipes { Sideways }
import ./tracks { Lanes, Strip }

pub view Timeline() {
  <div class="timeline">
    <Skyline/>
    <Strip/>
    for kind in Kind.all { <Lanes kind={kind}/> }
    <Ruler/>
    <div class="playhead" style.left="{chart.percent(playhead.second, desk.length)}%"></div>
  </div>
}

view Ruler() {
  live gesture = swipes.gesture(playhead.second, on.drag: playhead.seek(value))

  <Sideways gesture={@gesture} class="ruler">
    for second in chart.labeled_seconds(desk.length) {
      across = chart.percent(second, desk.length)
      <span aria-hidden="true" style.left="{across}%" class.at-end={across > 95.0}>
        {timecode.write(second)}
      </span>
    }
    <input
      type="range"
      aria-label="Playhead"
      aria-valuetext={timecode.write(playhead.second)}
      min="0"
      max={desk.length - 1}
      value={playhead.second}
      on.input={@gesture.offer(value)}
    />
  </Sideways>
}

// A box that lies along part of a track. One that's too narrow is widened on both sides, as far as
// the track's ends allow.
pub view Along(span: Span, least_pixels: Int = 0, children: view(), ...div) {
  live middle = chart.percent(span.from + span.to, 2 * desk.length)

  <div
    style.position="absolute"
    style.--width="max({chart.percent(span.seconds(), desk.length)}%, {least_pixels}px)"
    style.left="clamp(0%, {@middle}% - var(--width) / 2, 100% - var(--width))"
    style.width="var(--width)"
    ...
  >
    children()
  </div>
}

// The second that's under the pointer, for an event on a track.
pub fn second_at(event: PointerEvent) -> Int {
  (event.x / event.width * F64(desk.length)).to_int_clamped(0, desk.length - 1)
}
