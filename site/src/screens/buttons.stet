// The buttons that several screens have.
import icons { Icon }
import ../state/browsing
import ../state/notebook
import ../state/walk

pub view LeaveButton() {
  <p class="footnote">
    <button class="link" on.click={walk.ask_to_abandon()}>"Choose another vendor"</button>
  </p>
}

pub view NotebookButton() {
  if not notebook.listed.is_empty() {
    <button on.click={browsing.open_notebook()}>
      <Icon name={icons.notebook_text}/>"Notebook"
    </button>
  }
}
