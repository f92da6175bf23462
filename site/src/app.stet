import csv
import widgets/dialog
import widgets/shortcuts
import widgets/toasts
import widgets/tooltips
import ./commands
import ./court
import ./desk
import ./rules/entry { original }
import ./rules/exhibit { Exhibit }
import ./rules/law
import ./rules/pages { Pages }
import ./rules/read_back
import ./rules/trial { Trial }
import ./rules/voiding
import ./views/case_file { Notices }
import ./views/masthead { Masthead }
import ./views/paper { BrowserPrinter, Printer }
import ./views/prompts { OpenPrompt }
import ./views/resting { RestButtons }
import ./views/screens { OpenScreen, ScreenTabs }

with Printer = BrowserPrinter {}

// No handler brings back a page that the judge ruled against until the clerk has said yes.
claim before court.enter(about, act, pages, _) {
  if act is :admitted(none) and brings_back(about, pages) { dialog.confirm returned true }
}

// Nor does "On condition" open its form for such a page.
claim before desk.ask_for_terms(about, pages) {
  if brings_back(about, pages) { dialog.confirm returned true }
}

// Nor does any restore an original, which uncovers what was blacked out.
claim before court.enter(_, act, _, _) {
  if act == :substituted(original) { dialog.confirm returned true }
}

// A group is recorded only from a read-back that's checked against the newest record.
claim never uses Trial.record_group except [read_back.confirm]

// Only Undo voids anything without a question that's checked against the newest record.
claim never uses Trial.void except [voiding.confirm, voiding.foresee, court.undo]
claim before voiding.confirm(_, _, _, _) { dialog.confirm returned true }

// Every CSV file is written in the one place that marks it as UTF-8.
claim never uses csv.Writer.take_text except [paper.download_csv]

spec fn brings_back(about: Exhibit, pages: Pages) -> Bool {
  any page in 1..=about.page_count {
    pages.has(page)
      and law.is_ruled_against(about.history, page)
      and not law.is_admitted_and_not_struck(about.history, page)
  }
}

view Page() {
  var listener = shortcuts.Listener()

  <div
    class="app"
    on.keydown={if @listener.press(event, commands.available) is some(move) { commands.run(move) }}
  >
    <Notices/>
    <Masthead/>
    <nav class="tab-bar screen-only"><ScreenTabs/><RestButtons/></nav>
    <main><OpenScreen/></main>
    if desk.prompt is some(prompt) { <OpenPrompt prompt={prompt}/> }
    <dialog.ConfirmDialog/>
    <toasts.ToastList/>
    <tooltips.Tooltips/>
  </div>
}
