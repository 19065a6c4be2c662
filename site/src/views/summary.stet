// The short answer, at the top of the board.
import ../rules/advice { Action, Verdict }
import ../rules/questions { first_unfinished }
import ../rules/report
import ../rules/timecode
import ../rules/wording
import ../state/desk
import ../state/outlook
import ./sizes { gigabytes }

pub table flap_word(verdict: Verdict) -> Str {
  :keep   => "KEEP"
  :trim   => "TRIM"
  :delete => "DELETE"
}

live freed = timecode.write_length(outlook.advice.seconds(:delete))
live next_review = report.next_review(desk.dossier, outlook.advice)

live answer: Text = match outlook.advice.verdict() {
  :delete if outlook.is_forecast => "Forecast: by then, all of it could go."
  :delete => "Yes, all of it may go."
  :trim if outlook.is_forecast => "Forecast: by then, {@freed} could go."
  :trim => "Only in part: {@freed} may go."
  :keep => match first_unfinished(desk.dossier) {
    some(step) => "Not yet. First {step.reminder}."
    none if outlook.is_forecast => "Forecast: all of it would still stay."
    none => "No, all of it has to stay."
  }
}

pub view Summary() {
  live verdict = outlook.advice.verdict()

  <header>
    <Flaps key={@verdict} word={flap_word(@verdict)}/>
    <hgroup>
      <h2 id="answer" aria-live="polite">{@answer}</h2>
      <p id="subject">"{desk.name}, as of {wording.day(outlook.advice.today)}"</p>
    </hgroup>
  </header>
  <dl id="totals" class="figures">
    for action in Action.all {
      <div data-action={action}>
        <dt>{action.label}</dt>
        <dd>{timecode.write(outlook.advice.seconds(action))}</dd>
      </div>
    }
    if desk.dossier.gigabytes is some(size) {
      <div>
        <dt>"Frees about"</dt>
        <dd>{gigabytes(outlook.advice.freed_gigabytes(size))}</dd>
      </div>
    }
    <div>
      <dt>"Next review"</dt><dd>{@next_review.map(wording.day) else "None"}</dd>
    </div>
  </dl>
}

// Letters that flip into place, as on a departure board.
view Flaps(word: Str) {
  <div class="flaps" role="img" aria-label="Verdict: {word}">
    for index in 0..word.size {
      <span style.animation-delay="{index * 70}ms">"{Char(word[index])}"</span>
    }
  </div>
}
