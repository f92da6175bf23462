import fields
import icons { Icon }
import locale
import extra/data_table
import ../court
import ../rules/entry { Group }
import ../rules/minutes { Line, minutes_of }
import ./paper { download_csv }

data Row {
  number: Int,
  time: Text,
  mark: Text,
  pages: Text,
  said: Text,
  witness: Text,
  together: Text,
  group: Group?,
  is_void: Bool,
  can_be_voided: Bool,
}

Row is fields.Fields

fn row_for(line: Line) -> Row {
  Row {
    number: line.number,
    time: locale.date_time(line.at),
    mark: line.mark,
    pages: line.pages,
    said: if line.is_void { "Void: {line.said}" } else { line.said },
    witness: line.witness,
    together: line.group?.text() else "",
    group: line.group,
    is_void: line.is_void,
    can_be_voided: line.can_be_voided,
  }
}

pub view MinuteBook() {
  live rows = minutes_of(court.record).map(row_for)
  live table = data_table.table(
    @rows,
    row => "{row.number}",
    [
      data_table.column("number", "No."),
      data_table.column("time", "Time", sortable: false),
      data_table.column("mark", "Exhibit", filter: true, cell_class: "strong"),
      data_table.column("pages", "Pages", sortable: false, cell_class: "wrap"),
      data_table.column("said", "Entry", sortable: false, cell_class: "wrap"),
      data_table.column("witness", "Witness", filter: true, cell_class: "wrap"),
      data_table.column("together", "Entered together", sortable: false),
      data_table.actions_column("Void"),
    ],
    default_sort: "-number",
  )

  fn download() {
    download_csv(
      "minutes.csv",
      ["No.", "Time", "Exhibit", "Pages", "Entry", "Witness", "Entered together"],
      @rows.map(row => [
        "{row.number}",
        row.time,
        row.mark,
        row.pages,
        row.said,
        row.witness,
        row.together,
      ]),
    )
  }

  <div class="minute-book">
    <hgroup>
      <h2>"Minutes"</h2>
      <p>"Every entry that was made. One that's void stays here, and counts for nothing."</p>
    </hgroup>
    <data_table.DataTable table={@table} label="Minutes" empty="Nothing has been recorded yet.">
      view buttons() {
        <button on.click={download()}><Icon name={icons.download}/>"Download all"</button>
      }
      view cell(row, field) {
        if field != "actions" {
          <span class.void={row.is_void}>{@table.cell_text(row, field)}</span>
          if field == "together" and row.can_be_voided and row.group is some(group) {
            <button
              class="small together"
              aria-label="Void all that were entered with entry {row.number}"
              on.click={court.ask_to_void(:all(group))}
            >
              "Void all"
            </button>
          }
        } else if row.can_be_voided {
          <button
            class="ghost icon small"
            aria-label="Void entry {row.number}"
            data-tip="Void as a mistake"
            on.click={court.ask_to_void(:one(row.number))}
          >
            <Icon name={icons.eraser}/>
          </button>
        }
      }
    </data_table.DataTable>
  </div>
}
