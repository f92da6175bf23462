import fields
import extra/data_table
import ../court
import ../desk
import ../rules/entry { original }
import ../rules/exhibit { Exhibit }
import ../rules/pages { Pages }
import ../rules/witness_index { IndexLine, called_by, lines_for, witnesses }
import ./paper { Paper, Printer, download_csv }

data Row {
  mark: Text,
  title: Text,
  identified: Text,
  offered: Text,
  admitted: Text,
  for_jury: Text,
}

Row is fields.Fields

fn Row.cells(self, witness: Str) -> List<Text> {
  [witness, @mark, @title, @identified, @offered, @admitted, @for_jury]
}

data Section { witness: Text?, rows: List<Row> }

fn Section.heading(self) -> Text { @witness else "With no witness on the stand" }

fn sections() -> List<Section> {
  var headings: List<Text?> = witnesses(court.record).map(name => some(name))
  headings.push(none)
  headings
    .map(witness => Section { witness, rows: lines_for(court.exhibits, witness).map(row_for) })
    .filter(section => section.witness is not none or not section.rows.is_empty())
}

fn row_for(line: IndexLine) -> Row {
  Row {
    mark: line.exhibit.mark.text(),
    title: line.exhibit.title,
    identified: cite(line.identified),
    offered: cite(line.offered),
    admitted: cite(line.admitted),
    for_jury: what_jury_gets(line.exhibit),
  }
}

fn what_jury_gets(exhibit: Exhibit) -> Text {
  pages = exhibit.pages_for_jury()
  if pages.is_empty() or exhibit.version() == original { return cite(pages) }
  "{pages.cite()} of {exhibit.current_mark()}"
}

fn cite(pages: Pages) -> Text {
  if pages.is_empty() { "—" } else { pages.cite() }
}

fn download() {
  rows = sections().flat_map(section => section.rows.map(row => row.cells(section.heading())))
  download_csv(
    "index-by-witness.csv",
    ["Witness", "Exhibit", "Description", "Identified", "Offered", "Admitted", "Jury gets"],
    rows,
  )
}

pub view IndexByWitness() {
  live all = sections()

  <Paper title="Index of Exhibits by Witness" on.print={Printer.print()} on.download={download()}>
    view aside() {
      <p class="muted">
        "Identified, Offered and Admitted give what happened while that witness was on the stand. The last column gives what the jury gets now, after any strike or condition."
      </p>
      <p class="alert warning">
        "This index names exhibits that were kept out. It isn't for the jury."
      </p>
      if not witnesses(court.record).is_empty() {
        <button on.click={desk.ask(:spelling)}>"Correct a witness's name…"</button>
      }
    }
    if @all.is_empty() { <p class="empty">"No witness has been called yet."</p> }
    for section in @all key section.witness { <Testimony section={section}/> }
  </Paper>
}

view Testimony(section: Section) {
  live callers =
    called_by(court.record, section.witness else "").map(side => Text(court.caption.name_of(side)))
  live table = data_table.table(
    section.rows,
    row => row.mark,
    [
      data_table.column("mark", "Exhibit", sortable: false, width: 76, cell_class: "strong wrap"),
      data_table.column("title", "Description", sortable: false, cell_class: "wrap"),
      data_table.column(
        "identified",
        "Identified",
        sortable: false,
        width: 100,
        cell_class: "wrap",
      ),
      data_table.column("offered", "Offered", sortable: false, width: 100, cell_class: "wrap"),
      data_table.column("admitted", "Admitted", sortable: false, width: 100, cell_class: "wrap"),
      data_table.column(
        "for_jury",
        "Jury gets",
        sortable: false,
        width: 140,
        cell_class: "strong wrap",
      ),
    ],
    is_paged: false,
  )

  <section>
    <h3>
      {section.heading()}
      if not @callers.is_empty() {
        <small class="muted">" called by {@callers.join(" and ")}"</small>
      }
    </h3>
    <data_table.Table table={@table} label={section.heading()} empty="No exhibit came up."/>
  </section>
}
