// A group entry is read back whole, and nothing is recorded until the clerk confirms it.
import widgets/dialog
import ../court
import ../desk
import ../rules/read_back { ReadBack }
import ./parts { Sticker }

pub view ReadBackDialog(seen: ReadBack) {
  live lines = seen.drafts.size.with_noun("line", "lines")

  fn confirm() {
    court.enter_group(seen)
    desk.dismiss()
  }

  <dialog.AlertDialog aria-labelledby="dialog-title" on.close={desk.dismiss()}>
    <h2 id="dialog-title">"Read-back"</h2>
    // The focus starts here, so that a second Enter can't confirm what hasn't been read.
    <div class="read-back" role="region" aria-label="What will be recorded" tabindex="0" autofocus>
      <p class="said">{seen.said}</p>
      <p class="muted tally">
        "This records {@lines}."
        if not seen.left_out.is_empty() {
          " It leaves out {seen.left_out.size.with_noun("exhibit", "exhibits")}."
        }
        if not seen.barred.is_empty() { " Some pages were ruled against." }
      </p>
      <ul class="covered">
        for at, draft in seen.drafts key at {
          <li>
            <Sticker mark={draft.mark}/>
            <b>{draft.pages.cite()}</b>
            <span class="muted">{court.record.exhibit(draft.id)?.title else ""}</span>
          </li>
        }
      </ul>
      if not seen.left_out.is_empty() {
        <h3 class="eyebrow">"Exhibits left out"</h3>
        <ul class="left-out">
          for (mark, why) in seen.left_out key mark {
            <li><Sticker mark={mark}/><b>{why}</b></li>
          }
        </ul>
      }
      if not seen.barred.is_empty() {
        <h3 class="eyebrow">"Pages left out as ruled against"</h3>
        <ul class="barred">
          for (mark, pages) in seen.barred key mark {
            <li><Sticker mark={mark}/><b>{pages.cite()}</b></li>
          }
        </ul>
        <p class="muted">"To admit one of these pages, open its exhibit alone."</p>
      }
      for remark in desk.selected.remarks { <p class="alert warning">{remark}</p> }
    </div>
    <footer>
      <button on.click={desk.dismiss()}>"Cancel"</button>
      // This may appear under the pointer, in the middle of a double click.
      <button class="primary" on.click={if event.click_count <= 1 { confirm() }}>
        "Record {@lines}"
      </button>
    </footer>
  </dialog.AlertDialog>
}
