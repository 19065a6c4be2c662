// The exact ranges that a project, a dispute or a film concerns.
import icons { Icon }
import widgets/range_slider
import ../rules/span { Span }
import ../state/desk
import ./fields { TimecodeField }
import ./once_button { OnceButton }
import ./swipes { Sideways }

pub view Clips(id: Int, clips: List<Span>) {
  // A new clip takes in everything, so that nothing is let go while its ends are being set.
  fn add() {
    whole = desk.dossier.whole()
    desk.change_matter(id, it => it.clips.push(whole))
  }

  for index, clip in clips key index {
    <Clip
      number={index + 1}
      clip={clip}
      on.change={desk.change_matter(id, it => it.clips[index] = value, is_ongoing: true)}
      on.remove={desk.change_matter(id, it => _ = it.clips.remove(index))}
    />
  }
  <OnceButton class="small" on.press={add()}>
    <Icon name={icons.plus}/> "Add an exact range"
  </OnceButton>
}

view Clip(number: Int, clip: Span, on.change: Span, on.remove) {
  <div class="clip">
    <TimecodeField
      label="Range {number} from"
      seconds={clip.from}
      least={0}
      most={desk.length - 1}
      on.commit={on.change(clip.starting_at(value, desk.length))}
    />
    <TimecodeField
      label="Range {number} to"
      seconds={clip.to}
      least={clip.from + 1}
      most={desk.length}
      on.commit={on.change(Span { ..clip, to: value })}
    />
    <OnceButton class="ghost icon" aria-label="Remove range {number}" on.press={on.remove()}>
      <Icon name={icons.x}/>
    </OnceButton>
    <ClipSlider number={number} clip={clip} on.change={on.change(value)}/>
  </div>
}

view ClipSlider(number: Int, clip: Span, on.change: Span) {
  live settled = range_slider.Range { low: clip.from, high: clip.to }
  var thumbs = @settled
  live gesture = swipes.gesture(clip, on.drag: on.change(value))

  task follow_clip {
    restart on clip, @thumbs

    @thumbs = @settled
  }

  // The thumbs can meet, but a clip can't be empty.
  fn move() {
    if @thumbs.low == @thumbs.high {
      @thumbs = @settled
    } else {
      @gesture.offer(Span { from: @thumbs.low, to: @thumbs.high })
    }
  }

  <Sideways gesture={@gesture} class="slider">
    <range_slider.Slider
      aria-label="Range {number}"
      low_label="Start of range {number}"
      high_label="End of range {number}"
      max={desk.length}
      value={edit @thumbs}
      on.input={move()}
    />
  </Sideways>
}
