// An exhibit's pages, laid out to be chosen by tapping or by typing their numbers.
import ../desk
import ../rules/exhibit { Exhibit }
import ../rules/pages { Pages }
import ../rules/standing { Standing }
import ./parts { Standings }

const most_large_tiles = 28

pub view PageGrid(exhibit: Exhibit) {
  var last_tapped: Int? = none
  live chosen = desk.chosen else Pages.empty()
  live blacked_out = exhibit.blacked_out()

  fn toggle(tapped: Int, extends: Bool) {
    from = if extends { @last_tapped else tapped } else { tapped }
    before = @chosen
    adds = extends or not before.has(tapped)
    pages = Pages.matching(exhibit.page_count, page => {
      if min(from, tapped) <= page <= max(from, tapped) { adds } else { before.has(page) }
    })

    desk.choose(pages.numbers())
    @last_tapped = tapped
  }

  <div class="chooser">
    <label for="pages" class="eyebrow">"Only these pages"</label>
    <input
      id="pages"
      autocomplete="off"
      placeholder="Tap below, or type 1-3, 7"
      aria-invalid={desk.chosen is none}
      value={desk.typed_pages}
      on.input={desk.choose(value)}
      on.keydown.enter={Window.focus("exhibit")}
    />
    <button class="ghost small" on.click={desk.choose(Pages.all(exhibit.page_count).numbers())}>
      "All pages"
    </button>
    <button class="ghost small" disabled={desk.typed_pages.is_empty()} on.click={desk.choose("")}>
      "Clear"
    </button>
    <Standings exhibit={exhibit}/>
    if desk.chosen is none {
      <small class="danger" role="alert">
        "Use pages from 1 to {exhibit.page_count}, with commas between them."
        if exhibit.page_count >= 1000 {
          " Put a space after each comma, and no comma inside a number."
        }
      </small>
    }
  </div>
  <div
    class="sheets"
    class.compact={exhibit.page_count > most_large_tiles}
    role="group"
    aria-label="Pages"
  >
    for page in 1..=exhibit.page_count {
      <Sheet
        page={page}
        standing={exhibit.standing(page)}
        is_chosen={@chosen.has(page)}
        is_redacted={@blacked_out.has(page)}
        on.click={toggle(page, event.shift)}
      />
    }
  </div>
}

view Sheet(page: Int, standing: Standing, is_chosen: Bool, is_redacted: Bool, ...button) {
  live remark = if is_redacted { ", redacted" } else { "" }

  <button
    class="plain leaf is-{standing.name}"
    class.redacted={is_redacted}
    aria-label="Page {page}"
    aria-description="{standing.label}{@remark}"
    aria-pressed={is_chosen}
    ...
  >
    <b>"{page}"</b>
    <span class="lines"></span>
    <span class="stamp">{standing.label}</span>
  </button>
}
