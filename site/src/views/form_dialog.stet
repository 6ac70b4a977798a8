// The frame that each of the page's dialogs has. A click outside doesn't close one, since that
// would lose what has been typed.
import widgets/dialog

pub view FormDialog(title: Str, accept: Str, problem: Text?, children: view(), on.close, ...form) {
  <dialog.AlertDialog class="form-dialog" aria-label={title} on.close={on.close()}>
    <form class="stack" ...>
      <h2>{title}</h2>
      children()
      if problem is some(message) { <p class="alert danger" role="alert">{message}</p> }
      <footer>
        <button type="button" on.click={on.close()}>"Cancel"</button>
        <button class="primary">{accept}</button>
      </footer>
    </form>
  </dialog.AlertDialog>
}
