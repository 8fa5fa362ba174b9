// Asks why, before an objection or before a revision is sent back.
import widgets/dialog
import ../../src/entry { Reason }

pub view ReasonDialog(title: Str, hint: Str, accept: Str, on.send: Reason, on.close) {
  fn send(reason: Reason) {
    await on.send(reason)
    await on.close()
  }

  <dialog.AlertDialog aria-label={title} on.close={on.close()}>
    <form on.submit={await send(form)}>
      <h2>{title}</h2>
      <div>
        <label>"Reason" <textarea name="reason" rows="3" required autofocus></textarea></label>
        <small class="muted">{hint}</small>
      </div>
      <footer>
        <button type="button" on.click={on.close()}>"Cancel"</button>
        <button class="primary">{accept}</button>
      </footer>
    </form>
  </dialog.AlertDialog>
}
