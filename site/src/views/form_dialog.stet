// The frame that every form shares. A click outside doesn't close it, so that nothing typed is
// lost.
import widgets/dialog
import ../dialogs

pub view FormDialog(title: Str, accept: Str, problem: Text?, on.accept, children: view()) {
  <dialog.AlertDialog aria-label={title} class="form-dialog" on.close={dialogs.close()}>
    <form on.submit={on.accept()}>
      <h2>{title}</h2>
      children()
      if problem is some(message) { <p class="alert danger" role="alert">{message}</p> }
      <footer>
        <button type="button" on.click={dialogs.close()}>"Cancel"</button>
        <button class="primary">{accept}</button>
      </footer>
    </form>
  </dialog.AlertDialog>
}
