// Adding recordings to the shelf, removing them, and keeping it in a file.
import browser
import icons { Icon }
import uploads
import widgets/dialog
import widgets/toasts
import ../rules/answer_file
import ../rules/dossier { Dossier }
import ../rules/policy { Policy }
import ../rules/sample { sample_dossier }
import ../rules/shelf { Shelf, blank }
import ../rules/wording
import ../state/desk
import ../state/outlook
import ../state/playhead
import ../state/store
import ./interview
import ./once_button { OnceButton }
import ./unread { UnreadAnswers }

live is_sample = shelf.is_sample(desk.dossier)

type Way = add | replace

// A file that's waiting to be opened over the shelf that was `shown`. It waits first for a way,
// if there are answers to lose, and then for a choice of periods, if they differ.
data Opening { shown: Shelf, file: Shelf, way: Way? }

var opening: Opening? = none

pub view ShelfActions() {
  <section class="shelf" aria-label="Recordings">
    if store.is_unreadable {
      <p class="alert warning" role="alert">
        "The answers that were saved here couldn't be read, so this is the sample."
      </p>
    } else if @is_sample {
      <p>
        <b>"This is a sample tape."</b>
        " Change any answer to see what happens, or start on one of your own."
      </p>
    } else {
      <p>"Your answers stay in this browser, which keeps the whole shelf."</p>
    }
    <UnreadAnswers/>
    <div class="buttons">
      <OnceButton on.press={add(blank())}>
        <Icon name={icons.file_plus}/> "New recording"
      </OnceButton>
      <OnceButton
        disabled={@is_sample and store.shelf.recordings.size == 1}
        on.press={add(sample_dossier())}
      >
        <Icon name={icons.film}/> "Load the sample"
      </OnceButton>
      <button on.click={save()}><Icon name={icons.save}/> "Save answers"</button>
      <uploads.FileButton
        accept=".json"
        multiple={false}
        on.files={for file in value { open(file) }}
      >
        <Icon name={icons.folder_open}/> "Open answers"
      </uploads.FileButton>
    </div>
    <button class="ghost small remove" on.click={ask_to_remove()}>
      <Icon name={icons.trash_2}/> "Remove this recording"
    </button>
  </section>
  if @opening is some(opening) {
    if opening.way is some(way) {
      <WhichPeriods opening={opening} way={way}/>
    } else {
      <WhichWay opening={opening}/>
    }
  }
}

// This stays in view until a save works.
pub view Unsaved() {
  if store.is_unsaved {
    <div id="unsaved" class="alert danger" role="alert">
      <p>
        <b>"This browser is full, or couldn't save for another reason."</b>
        " What it had is safe, but your latest changes are only in this tab. Use Save answers to keep them in a file. If another tab has saved since, reload after that."
      </p>
    </div>
  }
}

view WhichWay(opening: Opening) {
  fn count(shelf: Shelf) -> Text { shelf.recordings.size.with_noun("recording", "recordings") }

  <dialog.AlertDialog aria-labelledby="way-title" class="stack" on.close={@opening = none}>
    <h2 id="way-title">"Add this file to your shelf?"</h2>
    <p>
      "It has {count(opening.file)}. Replacing your shelf takes away the {count(opening.shown)} on it now."
    </p>
    <footer class="row">
      <button class="primary" on.click={go_on(opening, :add)}>"Add to my shelf"</button>
      <button on.click={go_on(opening, :replace)}>"Replace my shelf"</button>
      <button class="ghost" on.click={@opening = none}>"Cancel"</button>
    </footer>
  </dialog.AlertDialog>
}

view WhichPeriods(opening: Opening, way: Way) {
  <dialog.AlertDialog aria-labelledby="periods-title" class="stack" on.close={@opening = none}>
    <h2 id="periods-title">"This file has other periods"</h2>
    <p>"Using them would change yours, for every recording on the shelf:"</p>
    <ul>
      for change in wording.policy_changes(opening.shown.policy, opening.file.policy) {
        <li>{change}</li>
      }
    </ul>
    <footer class="row">
      <OnceButton class="primary" on.press={finish(opening, way, opening.shown.policy)}>
        "Keep my periods"
      </OnceButton>
      <OnceButton on.press={finish(opening, way, opening.file.policy)}>
        "Use the file's periods"
      </OnceButton>
      <button class="ghost" on.click={@opening = none}>"Cancel"</button>
    </footer>
  </dialog.AlertDialog>
}

fn go_on(take asked: Opening, way: Way) {
  if wording.policy_changes(asked.shown.policy, asked.file.policy).is_empty() {
    finish(asked, way, asked.shown.policy)
  } else {
    @opening = Opening { ..asked, way }
  }
}

fn finish(asked: Opening, way: Way, policy: Policy) {
  @opening = none
  start_on(asked.shown, it => {
    if way is :replace { it = Shelf.of(blank()) }
    it.policy = policy
    it.add(asked.file)
  })
}

fn add(dossier: Dossier) { start_on(store.shelf, it => it.add(Shelf.of(dossier))) }

fn start_on(take shown: Shelf, make_change: fn(edit Shelf) -> Int) {
  if not desk.change_shelf(shown, make_change) { return }
  playhead.seek(0)
  outlook.look_ahead(none)
  interview.begin(:recording)
}

action ask_to_remove() {
  skip if running

  (shown, index) = (copy store.shelf, desk.index)
  films = shown.shared_films(index)
  if films.size > 0 {
    toasts.show(
      "“{desk.name}” can't be removed while it shares {wording.quoted(films)} with another recording.",
      kind: :error,
    )
    return
  }

  is_sure = await dialog.confirm(
    "Remove “{desk.name}” from the shelf?",
    detail: "Its answers go with it, including any holds. No footage is deleted.",
    accept: "Remove it",
    is_destructive: true,
  )
  if is_sure { _ = desk.change_shelf(shown, it => it.remove(index)) }
}

fn save() {
  if answer_file.write(store.shelf) is some(text) {
    name: Text = if store.shelf.recordings.size == 1 { desk.name } else { "Shelf" }
    Files.download(File([text], "{name}.json"))
  } else {
    toasts.show(
      "These answers are too long to save, since a file can have {answer_file.most_megabytes} MB at most. Shorten the longest names.",
      kind: :error,
    )
  }
}

action open(file: File) {
  restart if running

  text = if answer_file.fits(Files.size(file)) { await Files.read_text(file) } else { none }
  opened = answer_file.read(text else "") else {
    toasts.show(
      "“{Files.name(file)}” isn't a file of saved answers, or it's damaged.",
      kind: :error,
    )
    return
  }

  asked = Opening { shown: store.shelf, file: opened, way: none }
  if store.shelf.has_own_answers() { @opening = asked } else { go_on(asked, :add) }
}
