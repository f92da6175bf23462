import fields
import extra/data_table
import widgets/dialog
import ../court
import ../rules/exhibit { Exhibit }
import ../rules/jury { JuryLine, jury_list }
import ../rules/loose_ends { pressing_ends_of }
import ../rules/withheld { has_anything_withheld, other_versions }
import ../rules/wording
import ./paper { Paper, Printer, download_csv }
import ./parts { Standings, Sticker }

data Row { mark: Text, title: Text, pages: Text, count: Int, limits: List<Text> }
Row is fields.Fields

fn row_for(line: JuryLine) -> Row {
  Row {
    mark: line.mark.of_version(line.version),
    title: line.title,
    pages: line.pages.cite(),
    count: line.pages.count(),
    limits: line.limits.map(limit => limit.text()),
  }
}

pub view JuryRoom() {
  live rows = jury_list(court.record).map(row_for)
  live page_total = @rows.sum(row => row.count).with_noun("page", "pages")
  live table = data_table.table(
    @rows,
    row => row.mark,
    [
      data_table.column("mark", "Exhibit", sortable: false, width: 110, cell_class: "strong wrap"),
      data_table.column("title", "Description", sortable: false, cell_class: "wrap"),
      data_table.column("pages", "Pages", sortable: false, width: 170, cell_class: "wrap"),
      data_table.column("count", "Count", sortable: false, width: 70),
    ],
    is_paged: false,
  )

  <Paper title="Exhibits for the Jury Room" on.print={print()} on.download={download()}>
    view aside() { <ClerksNotes/> }
    <data_table.Table table={@table} label="Jury list" empty="No page may go to the jury yet.">
      view cell(row, field) {
        if field == "title" {
          <div>
            {row.title}
            for index, limit in row.limits key index { <p class="limit">{limit}</p> }
          </div>
        } else {
          {@table.cell_text(row, field)}
        }
      }
    </data_table.Table>
    <p class="total">"{@page_total} in {@rows.size.with_noun("exhibit", "exhibits")}"</p>
    <div class="signatures">
      <span>"Clerk"</span>
      <span>"For the {court.caption.name_of(:plaintiff)}"</span>
      <span>"For the Defense"</span>
      <span>"Date"</span>
    </div>
  </Paper>
}

action print() {
  skip if running

  if await may_go_ahead("Print anyway") { Printer.print() }
}

action download() {
  skip if running

  if not await may_go_ahead("Download anyway") { return }
  rows = jury_list(court.record).map(row_for)
  download_csv(
    "jury-list.csv",
    ["Exhibit", "Description", "Pages", "Count", "Limit"],
    rows.map(row => [row.mark, row.title, row.pages, "{row.count}", row.limits.join("; ")]),
  )
}

task drop_question_for_another_case {
  restart on court.opening

  print.stop()
  download.stop()
}

// Asks again if another tab adds a loose end meanwhile, since the yes wasn't about that one.
fn may_go_ahead(accept: Str) -> Bool {
  var named = List<Text>()
  loop {
    open = court.exhibits.flat_map(exhibit => pressing_ends_of(exhibit).map(end => {
      heading = wording.of_loose_end(end, exhibit, court.caption)
      "{exhibit.mark.text()}, {end.pages.cite()}. {heading}"
    }))

    if open.all(line => named.has(line)) { return true }
    is_sure = await dialog.confirm(
      "Go ahead with {open.size.with_noun("loose end", "loose ends")}?",
      detail: open.join("\n"),
      accept: accept,
    )
    if not is_sure { return false }
    named = open
  }
}

// The jury mustn't learn what was kept from it, so none of this is on the sheet.
view ClerksNotes() {
  live withheld = court.exhibits.filter(has_anything_withheld)

  if court.loose_count > 0 {
    <p class="alert warning">
      "{court.loose_count.with_noun("loose end", "loose ends")} could still change this list."
    </p>
  }
  <section class="withheld">
    <h3>"Keep out of the jury room"</h3>
    <p class="muted">
      if @withheld.is_empty() {
        "There's nothing to hold back."
      } else {
        "For you alone. This isn't printed."
      }
    </p>
    for exhibit in @withheld { <Withheld exhibit={exhibit}/> }
  </section>
}

view Withheld(exhibit: Exhibit) {
  <div class="withheld-row">
    <Sticker mark={exhibit.mark} version={exhibit.version()}/>
    <div>
      <Standings exhibit={exhibit} leaving_out={:admitted}/>
      for version in other_versions(exhibit) {
        <small>"All of the copy marked {exhibit.mark.of_version(version)}"</small>
      }
    </div>
  </div>
}
