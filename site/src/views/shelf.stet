// Starting another recording, and keeping a recording's answers in a file.
import browser
import icons { Icon }
import uploads
import widgets/dialog
import widgets/toasts
import ../desk
import ../rules/answer_file
import ../rules/policy { Policy }
import ../rules/sample { sample_dossier }
import ../rules/shelf { Shelf, blank }
import ../rules/wording
import ./interview
import ./unread { UnreadAnswers }

live is_sample = shelf.is_sample(desk.dossier)

// A file that's waiting to be opened, since its periods differ from those that were `shown`.
data Clash { shown: Shelf, file: Shelf }

var clash: Clash? = none

pub view ShelfActions() {
  <section class="shelf" aria-label="Recordings">
    if desk.is_unreadable {
      <p class="alert warning" role="alert">
        "The answers that were saved here couldn't be read, so this is the sample."
      </p>
    } else if @is_sample {
      <p>
        <b>"This is a sample tape."</b>
        " Change any answer to see what happens, or start on one of your own."
      </p>
    } else {
      <p>"Your answers stay in this browser, which keeps one recording at a time."</p>
    }
    <UnreadAnswers/>
    <div class="buttons">
      <button on.click={switch_to(Shelf.of(blank()))}>
        <Icon name={icons.file_plus}/> "New recording"
      </button>
      <button disabled={@is_sample} on.click={switch_to(Shelf.of(sample_dossier()))}>
        <Icon name={icons.film}/> "Load the sample"
      </button>
      <button on.click={save()}><Icon name={icons.save}/> "Save answers"</button>
      <uploads.FileButton
        accept=".json"
        multiple={false}
        on.files={for file in value { open(file) }}
      >
        <Icon name={icons.folder_open}/> "Open answers"
      </uploads.FileButton>
    </div>
  </section>
  if @clash is some(clash) { <WhichPeriods clash={clash}/> }
}

view WhichPeriods(clash: Clash) {
  fn open_under(policy: Policy) {
    @clash = none
    replace_answers(clash.shown, Shelf { ..clash.file, policy })
  }

  <dialog.AlertDialog aria-labelledby="periods-title" class="stack" on.close={@clash = none}>
    <h2 id="periods-title">"This file has other periods"</h2>
    <p>"Using them would change yours, for later recordings as well:"</p>
    <ul>
      for change in wording.policy_changes(clash.shown.policy, clash.file.policy) {
        <li>{change}</li>
      }
    </ul>
    if clash.shown.has_own_answers() {
      <p>"Either way, “{desk.name}” is put away. {answers_go}"</p>
    }
    <footer class="row">
      <button class="primary" on.click={open_under(clash.shown.policy)}>"Keep my periods"</button>
      <button on.click={open_under(clash.file.policy)}>"Use the file's periods"</button>
      <button class="ghost" on.click={@clash = none}>"Cancel"</button>
    </footer>
  </dialog.AlertDialog>
}

const answers_go = "Its answers will be replaced. To keep them, save them to a file first."

action switch_to(next: Shelf) {
  skip if running

  shown = copy desk.shelf
  if shown.has_own_answers() {
    question = "Put away “{desk.name}”?"
    if not await dialog.confirm(question, detail: answers_go, accept: "Replace them") { return }
  }

  replace_answers(shown, Shelf { ..next, policy: shown.policy })
}

fn replace_answers(shown: Shelf, next: Shelf) {
  if not desk.change_shelf(shown, it => it = next) { return }
  desk.seek(0)
  desk.look_ahead(none)
  interview.begin(:recording)
}

fn save() {
  if answer_file.write(desk.shelf) is some(text) {
    Files.download(File([text], "{desk.name}.json"))
  } else {
    toasts.show(
      "These answers are too long to save, since a file can have {answer_file.most_megabytes} MB at most. Shorten the longest names.",
      kind: :error,
    )
  }
}

action open(file: File) {
  restart if running

  text = if answer_file.fits(Files.size(file)) { await Files.read_text(file) } else { none }
  opened = answer_file.read(text else "") else {
    toasts.show(
      "“{Files.name(file)}” isn't a file of saved answers, or it's damaged.",
      kind: :error,
    )
    return
  }

  if wording.policy_changes(desk.dossier.policy, opened.policy).is_empty() {
    switch_to(opened)
  } else {
    @clash = Clash { shown: desk.shelf, file: opened }
  }
}
