// The button that leads on. It takes the focus so that Enter presses it, but ignores an Enter
// that's still held from checking the answer, which would sweep the verdict away unread.
pub view LeadOn(on.press, children: view(), ...button) {
  <button
    class="primary"
    autofocus
    on.keydown={if event.repeat and event.key == "Enter" { event.prevent_default() }}
    on.click={on.press()}
    ...
  >
    children()
  </button>
}
