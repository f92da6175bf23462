// Starting a case, and carrying its record to and from a file.
import browser
import icons { Icon }
import uploads
import widgets/dialog
import widgets/menus
import ../court
import ../desk
import ../rules/backup
import ../rules/trial { Caption, Trial }
import ./form_dialog { FormDialog }

pub view CaseMenu() {
  <menus.Menu>
    view label() { "Case" <Icon name={icons.chevron_down}/> }
    <menus.MenuItem on.click={desk.ask(:caption)}>"Edit the caption…"</menus.MenuItem>
    <menus.MenuItem on.click={download_backup()}>"Download a backup"</menus.MenuItem>
    if court.has_unread_text {
      <menus.MenuItem on.click={download_unread()}>
        "Download the record that couldn't be read"
      </menus.MenuItem>
    }
    <menus.MenuItem on.click={desk.ask(:backup)}>"Open a backup…"</menus.MenuItem>
    <menus.MenuItem on.click={desk.ask(:new_case)}>"Start a new case…"</menus.MenuItem>
    <menus.MenuItem on.click={court.open_sample()}>"Open the sample trial"</menus.MenuItem>
  </menus.Menu>
}

pub view Notices() {
  if court.is_unreadable {
    <p class="notice grave screen-only" role="alert">
      "The record saved in this browser can't be read, and isn't the one shown here. Keep its text before you go on."
      <button class="link" on.click={download_unread()}>"Download what was saved"</button>
    </p>
  }
  if court.has_save_failed {
    <p class="notice grave screen-only" role="alert">
      "This browser isn't saving. What you enter will be lost when the page closes."
      <button class="link" on.click={download_backup()}>"Download a backup now"</button>
    </p>
  } else if court.is_sample {
    <p class="notice screen-only">
      "This is a made-up trial to practice on. Choose pages, and tap what happens to them."
      <button class="link" on.click={desk.ask(:new_case)}>"Start your own case"</button>
    </p>
  }
}

fn download_backup() {
  Files.download(
    File([backup.write(court.record)], "exhibit-record-{court.record.last_number}.json")
  )
}

fn download_unread() {
  Files.download(File([court.unread_text()], "unreadable-record.txt"))
}

pub view CaptionForm(is_new: Bool) {
  var draft = if is_new { Caption { title: "" } } else { court.caption }

  fn save() {
    if is_new { return court.switch_to(Trial(@draft)) }
    court.set_caption(@draft)
    desk.dismiss()
  }

  <FormDialog
    title={if is_new { "Start a new case" } else { "Edit the caption" }}
    accept={if is_new { "Start" } else { "Save" }}
    is_ready={not @draft.title.is_blank()}
    on.accept={save()}
  >
    <label>
      "Case name" <input autofocus placeholder="State v. Doe" value={edit @draft.title}/>
    </label>
    <div class="fields">
      <label>"Case number" <input value={edit @draft.docket}/></label>
      <label>"Judge" <input value={edit @draft.judge}/></label>
    </div>
    <label>"Court" <input value={edit @draft.court}/></label>
    <label><input type="checkbox" checked={edit @draft.is_criminal}/>"It's a criminal trial"</label>
  </FormDialog>
}

pub view BackupOpener() {
  var problem = ""

  action open(file: File) {
    restart if running

    @problem = ""
    text = await Files.read_text(file)
    match backup.open(text else "") {
      some(opened) => court.switch_to(opened.record, is_checked: opened.is_checked)
      none => @problem = "That isn't a backup from this page, or it's damaged. Nothing has changed."
    }
  }

  <dialog.Dialog aria-label="Open a backup" on.close={desk.dismiss()}>
    <h2>"Open a backup"</h2>
    <uploads.DropZone class="empty" on.files={if value is [file, ..] { open(file) }}>
      <p>"Drop a backup here. It's read on this device, and sent nowhere."</p>
      <uploads.FileButton
        accept=".json"
        multiple={false}
        on.files={if value is [file, ..] { open(file) }}
      >
        "Choose a file"
      </uploads.FileButton>
    </uploads.DropZone>
    <p class="danger" role="alert">{@problem}</p>
    <footer><button on.click={desk.dismiss()}>"Close"</button></footer>
  </dialog.Dialog>
}
