// The screen for the morning that has just been finished.
import ../rules/morning { Morning }
import ../state/notebook
import ../state/visit
import ../state/walk
import ./buttons { NotebookButton }
import ./results { Results }
import ./wording

pub view Summary(played: Morning) {
  <Results played={played}>
    if notebook.pooled is some(pooled) {
      <h3 class="pooled">{wording.pooled_verdict(pooled)}</h3>
    } else if not notebook.listed.is_empty() {
      <p class="footnote">{wording.invitation}</p>
    }
    match notebook.find(played.id) {
      none => <p class="alert" role="status">"This morning is no longer in your notebook."</p>
      some(entry) => if entry.morning != played {
        <p class="alert" role="status">
          "Another tab finished this morning first, and the notebook keeps that tab’s answers."
        </p>
      }
    }
  </Results>
  <div class="actions">
    <button on.click={visit.go_to(:workshop)}>"Build your own crowd"</button>
    <NotebookButton/>
    <button class="primary" on.click={walk.leave_summary()}>"Follow someone else"</button>
  </div>
}
