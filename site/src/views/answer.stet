// A button that answers the console, or moves the shift on. Each press brings up something new, so
// the second click of a double click is ignored: it would act on something that hadn't been read.
pub view Answer(children: view(), on.answer, ...button) {
  <button on.click={if event.click_count <= 1 { on.answer() }} ...>
    children()
  </button>
}
