// The first question: which recording this is.
import ../rules/span { last_second }
import ../state/desk
import ./fields { DateField, TimecodeField, followed_number }

pub view RecordingStep() {
  live size = followed_number(desk.dossier.gigabytes)

  <hgroup>
    <h2 id="question" tabindex="-1">"Which recording is it?"</h2>
    <p>
      "Answer five questions about it, and the board works out what has to stay, for how long, and why."
    </p>
  </hgroup>
  <label>
    "Title"
    <input
      value={desk.dossier.title}
      on.input={desk.change(it => it.title = copy value, is_ongoing: true)}
    />
  </label>
  <DateField
    label="Recorded on"
    date={desk.dossier.recorded}
    hint="No clock starts before this day, or while it's blank."
    on.commit={desk.change(it => it.recorded = value, is_ongoing: true)}
  />
  <div class="pair">
    <TimecodeField
      label="Length (h:mm:ss)"
      seconds={desk.length}
      least={desk.dossier.least_length()}
      most={last_second}
      on.commit={desk.change(it => it.reel.resize(value))}
    />
    <label>
      "Size in GB, if known"
      <input
        id={@size.id}
        inputmode="numeric"
        value={desk.dossier.gigabytes}
        on.change={desk.change(it => it.gigabytes = value)}
      />
    </label>
  </div>
}
