import widgets/dialog
import ../court
import ../desk
import ../rules/entry { Side }

// A stray click outside doesn't close it, so what was typed isn't lost.
pub view FormDialog(title: Str, accept: Str, is_ready: Bool = true, on.accept, children: view()) {
  <dialog.AlertDialog aria-labelledby="dialog-title" on.close={desk.dismiss()}>
    <form on.submit={if is_ready { on.accept() }}>
      <h2 id="dialog-title">{title}</h2>
      children()
      <footer>
        <button type="button" on.click={desk.dismiss()}>"Cancel"</button>
        <button class="primary" disabled={not is_ready}>{accept}</button>
      </footer>
    </form>
  </dialog.AlertDialog>
}

pub view SidePicker(label: Str, edit side: Side) {
  <fieldset class="choices">
    <legend>{label}</legend>
    for choice in Side.all {
      <label>
        <input type="radio" name="side" checked={@side == choice} on.change={@side = choice}/>
        {court.caption.name_of(choice)}
      </label>
    }
  </fieldset>
}
