// Asks before a pairing is ended, and takes a reason.
import widgets/dialog
import ../../share/plans { Note }

pub data Reason { text: Note }

pub view ReasonDialog(
  title: Str,
  label: Str,
  accept: Str,
  children: view(),
  on.confirm: Reason,
  on.close,
) {
  <dialog.Dialog aria-label={title} on.close={on.close()}>
    <form
      on.submit={
        await on.confirm(form)
        on.close()
      }
    >
      <h2>{title}</h2>
      <p class="muted">children()</p>
      <div><label>{label} <textarea name="text" autofocus></textarea></label></div>
      <footer>
        <button type="button" on.click={on.close()}>"Keep it"</button>
        <button class="danger">{accept}</button>
      </footer>
    </form>
  </dialog.Dialog>
}
