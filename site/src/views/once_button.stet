// A button that takes a double click as one press. The second click would otherwise add or remove
// another of the same thing, or answer the next question unread. In a form, it doesn't submit
// again.
pub view OnceButton(children: view(), on.press, ...button) {
  <button on.click={if event.click_count < 2 { on.press() } else { event.prevent_default() }} ...>
    children()
  </button>
}
