// Answers that the browser has but the page can't read, as after a rollback. Each text is offered
// until the archivist discards it.
import browser
import icons { Icon }
import widgets/dialog
import ../state/unread

pub view UnreadAnswers() {
  for index, text in unread.texts key text {
    number = if unread.texts.size > 1 { " {index + 1}" } else { "" }
    <div class="unread alert warning">
      <p>"This browser has answers that the page can't read. They may have holds in them."</p>
      <div class="row">
        <button
          class="small"
          on.click={Files.download(File([text], "Unreadable answers{number}.json"))}
        >
          <Icon name={icons.download}/> "Download unreadable answers{number}"
        </button>
        <button class="ghost small" on.click={ask_to_discard(text)}>"Discard{number}"</button>
      </div>
    </div>
  }
}

action ask_to_discard(text: Text) {
  skip if running

  is_sure = await dialog.confirm(
    "Discard the unreadable answers?",
    detail: "This can't be undone. To keep them, download them first.",
    accept: "Discard them",
    is_destructive: true,
  )
  if is_sure { unread.discard(text) }
}
