// Starting another recording, and keeping a recording's answers in a file.
import browser
import icons { Icon }
import json
import uploads
import widgets/dialog
import widgets/toasts
import ../desk
import ../rules/dossier { Dossier }
import ../rules/reel { Reel }
import ../rules/sample { sample_dossier }
import ../rules/wording
import ./interview

// A real dossier is a few kilobytes. This stops the recording itself from being read by mistake.
const most_bytes = 1_000_000

live is_sample = desk.dossier == sample_dossier()

pub view Shelf() {
  <section class="shelf" aria-label="Recordings">
    if desk.is_unreadable {
      <p class="alert warning" role="alert">
        "The answers that were saved here couldn't be read, so this is the sample."
      </p>
    } else if @is_sample {
      <p>
        <b>"This is a sample tape."</b>
        " Change any answer to see what happens, or start on one of your own."
      </p>
    } else {
      <p>"Your answers stay in this browser, which keeps one recording at a time."</p>
    }
    <div class="buttons">
      <button on.click={switch_to(blank())}><Icon name={icons.file_plus}/> "New recording"</button>
      <button disabled={@is_sample} on.click={switch_to(sample_dossier())}>
        <Icon name={icons.film}/> "Load the sample"
      </button>
      <button on.click={save()}><Icon name={icons.save}/> "Save answers"</button>
      <uploads.FileButton
        accept=".json"
        multiple={false}
        on.files={for file in value { open(file) }}
      >
        <Icon name={icons.folder_open}/> "Open answers"
      </uploads.FileButton>
    </div>
  </section>
}

// The policy is the archive's, so it carries over from one recording to the next.
fn blank() -> Dossier { Dossier { reel: Reel(60 * 60), policy: desk.dossier.policy } }

action switch_to(next: Dossier) {
  skip if running

  shown = copy desk.dossier
  changes = wording.policy_changes(shown.policy, next.policy)
  if changes.size > 0 or (not @is_sample and shown != blank()) {
    var detail = "Its answers will be replaced. To keep them, save them to a file first."
    if changes.size > 0 {
      detail += " The policy will change too, for later recordings as well: {changes.join(", ")}."
    }

    is_sure =
      await dialog.confirm("Put away “{shown.name()}”?", detail: detail, accept: "Replace them")
    if not (is_sure and desk.is_current(shown)) { return }
  }

  if not desk.change(it => it = next) { return }
  desk.seek(0)
  desk.look_ahead(none)
  interview.begin(:recording)
}

fn save() {
  Files.download(File([json.pretty(json.encode(desk.dossier))], "{desk.dossier.name()}.json"))
}

action open(file: File) {
  restart if running

  text = if Files.size(file) <= most_bytes { await Files.read_text(file) } else { none }
  if Dossier.read(text else "") is some(opened) {
    switch_to(opened)
  } else {
    toasts.show(
      "“{Files.name(file)}” isn't a file of saved answers, or it's damaged.",
      kind: :error,
    )
  }
}
