// A button that answers the console. An answer brings up the next advice in the same place, so the
// second click of a double click is ignored: it would answer something that hadn't been read.
pub view Answer(children: view(), on.answer, ...button) {
  <button on.click={if event.click_count <= 1 { on.answer() }} ...>
    children()
  </button>
}
