// Copies of an exhibit that have passages blacked out.
import ../court
import ../desk
import ../rules/exhibit { Exhibit }
import ../rules/pages { Pages }
import ./form_dialog { FormDialog }

pub view RedactionForm(exhibit: Exhibit) {
  var typed = exhibit.blacked_out().union(desk.chosen else Pages.empty()).numbers()
  var note = ""
  live pages = Pages.parse(@typed, exhibit.page_count) else Pages.empty()
  live copy_mark = exhibit.mark.of_version(exhibit.next_version())

  fn save() {
    court.enter(exhibit, :tendered(exhibit.next_version()), @pages, note: @note.trim())
    desk.dismiss()
  }

  <FormDialog
    title="Redacted copy of {exhibit.mark.text()}"
    accept="Mark as {@copy_mark}"
    is_ready={not @pages.is_empty()}
    on.accept={save()}
  >
    <label>
      "Pages with passages blacked out"
      <input autofocus autocomplete="off" placeholder="2, 5-6" value={edit @typed}/>
    </label>
    if @pages.is_empty() {
      <small class="muted">
        "Use pages from 1 to {exhibit.page_count}, numbered as in the original."
      </small>
    } else {
      <Uncovered exhibit={exhibit} blacked_out={@pages}/>
    }
    <label>"What's blacked out" <input placeholder="Phone numbers" value={edit @note}/></label>
    <p class="muted">
      "It replaces {exhibit.current_mark()} once you record that the judge substituted it. Each page keeps its ruling."
    </p>
  </FormDialog>
}

// Warns if a copy with these pages blacked out would show what the one in force hides.
pub view Uncovered(exhibit: Exhibit, blacked_out: Pages) {
  uncovered = exhibit.blacked_out().without(blacked_out)

  if uncovered.is_empty() { return }

  <p class="alert warning" role="status">
    "This copy uncovers {uncovered.cite()}, which {exhibit.current_mark()} blacks out."
  </p>
}

// Says which copy is in force, if it isn't the original.
pub view Replacement(exhibit: Exhibit) {
  tender = exhibit.tender_of(exhibit.version()) else return

  <p class="replacement muted">
    "{exhibit.current_mark()} replaces the original, with passages blacked out on {tender.pages.cite()}"
    if tender.note.is_empty() { "." } else { ": {tender.note}" }
  </p>
}
