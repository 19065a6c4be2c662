// The questions that the archivist answers.
import ./recording_step { RecordingStep }

pub view Interview() {
  <section id="interview" aria-label="Interview">
    <div class="question">
      <RecordingStep/>
    </div>
  </section>
}
