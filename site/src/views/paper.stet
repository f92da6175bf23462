// What the documents share: a captioned sheet, and buttons to print it or take it away.
import browser
import csv
import icons { Icon }
import ../court

// This is a port so that a test can tell whether anything was printed.
pub port Printer {
  print()
}

pub data BrowserPrinter {}

pub BrowserPrinter is Printer {
  fn print(self) { Window.print() }
}

// `aside` is for the clerk alone, and is never printed.
pub view Paper(title: Str, on.print, on.download, aside: view(), children: view()) {
  <div class="document">
    <article class="paper">
      <header>
        <p class="eyebrow">{court.caption.court}</p>
        <p class="case">{court.caption.title}</p>
        <p class="muted">
          {[court.caption.docket, court.caption.judge]
            .filter(part => not part.is_blank())
            .join(" · ")}
        </p>
        <h2>{title}</h2>
      </header>
      children()
      <p class="as-of muted">
        "As the record stands after {court.record.last_number.with_noun("entry", "entries")}."
      </p>
    </article>
    <aside class="screen-only">
      <div class="row">
        <button class="primary" on.click={on.print()}>
          <Icon name={icons.printer}/>"Print"
        </button>
        <button on.click={on.download()}><Icon name={icons.download}/>"Download CSV"</button>
      </div>
      aside()
    </aside>
  </div>
}

pub fn download_csv(name: Str, headings: List<Text>, rows: List<List<Text>>) {
  var writer = csv.Writer.for_people(',')
  writer.write_row(headings)
  for row in rows { writer.write_row(row) }

  // Excel reads a file as UTF-8 only if it begins with a byte order mark.
  Files.download(File(["\u{feff}{writer.take_text()}"], name))
}
