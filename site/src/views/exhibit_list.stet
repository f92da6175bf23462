import icons { Icon }
import text_search
import widgets/menus
import ../court
import ../desk
import ../rules/exhibit { Exhibit, Mark, Party, find_marked }
import ../rules/listings { parse_mark, parse_number }
import ../rules/loose_ends { loose_ends_of }
import ../rules/standing { Standing }
import ../rules/witness_index { identified_with }
import ./parts { Sticker }

pub view ExhibitList() {
  var search = ""
  live named = ids_named(@search)
  live matches =
    court.exhibits.filter(each => @named.has(each.id) or is_match(each, @search.trim()))

  fn open_first() {
    if @search.is_blank() { return }
    first = @matches.min_by(each => not @named.has(each.id)) else return
    desk.open(first.id)
    @search = ""
    Window.focus("exhibit")
  }

  <section class="exhibit-list" aria-label="Exhibits">
    <div class="tools">
      <input
        id="find"
        type="search"
        aria-label="Find an exhibit"
        placeholder="Find by number or words"
        value={edit @search}
        on.keydown.enter={open_first()}
      />
      <menus.Menu>
        view label() { <Icon name={icons.plus}/>"Add" }
        <menus.MenuItem on.click={desk.ask(:listing(none))}>"One exhibit…"</menus.MenuItem>
        <menus.MenuItem on.click={desk.ask(:pasted_list)}>"Paste a list…"</menus.MenuItem>
      </menus.Menu>
    </div>
    if not court.exhibits.is_empty() { <GroupTools/> }
    <ul>
      for each in @matches { <li><Tick exhibit={each}/><Row exhibit={each}/></li> }
    </ul>
    if @matches.is_empty() and not @search.is_blank() {
      <p class="muted none">"No exhibit matches that."</p>
    }
  </section>
}

view GroupTools() {
  live shown = if court.record.witness() is some(name) {
    identified_with(court.exhibits, name)
  } else {
    Set<Int>()
  }

  <div class="tools">
    <input
      aria-label="Choose a group"
      autocomplete="off"
      placeholder="Tick, or type P-7 to P-11"
      aria-invalid={desk.selected.problem is not none}
      value={desk.typed_group}
      on.input={desk.choose_group(value)}
      on.keydown.enter={Window.focus("exhibit")}
    />
    <button
      aria-label="Choose all identified with this witness"
      data-tip="Choose all identified with this witness"
      disabled={@shown.is_empty()}
      on.click={desk.choose_exhibits(@shown)}
    >
      "This witness"
    </button>
  </div>
}

view Tick(exhibit: Exhibit) {
  <label class="tick">
    <input
      type="checkbox"
      aria-label="Choose {exhibit.mark.text()}"
      checked={desk.selected.ids.has(exhibit.id)}
      on.change={desk.tick(exhibit.id, checked)}
    />
  </label>
}

// "p4" finds P-4, and so does the mark of its redacted copy.
fn is_match(exhibit: Exhibit, search: Str) -> Bool {
  mark = exhibit.current_mark()
  text_search.contains("{mark} {mark.replace("-", "")} {exhibit.title}", search)
}

// Enter after "2" opens P-2, though P-1's description may have a 2 in it.
fn ids_named(search: Str) -> List<Int> {
  numbered = Party.all.filter_map(party => Mark { party, number: try parse_number(search) })
  marks = if parse_mark(search) is some(mark) { numbered + [mark] } else { numbered }
  marks.filter_map(mark => court.exhibits[try find_marked(mark, court.exhibits)].id)
}

view Row(exhibit: Exhibit) {
  live loose = loose_ends_of(exhibit).size
  live shares = Standing.all
    .map(kind => (kind, exhibit.pages_that_are(kind).count()))
    .filter(share => share.1 > 0)

  <button
    class="plain exhibit-row"
    aria-label="Open {exhibit.mark.text()}"
    aria-describedby="about-{exhibit.id}"
    aria-current={if not desk.has_group and desk.exhibit?.id == exhibit.id { "true" }}
    on.click={desk.open(exhibit.id)}
  >
    <Sticker mark={exhibit.mark}/>
    <span class="about" id="about-{exhibit.id}">
      <span class="title">{exhibit.title}</span>
      <span class="meter">
        for (kind, count) in @shares key kind {
          <span class="is-{kind.name}" style.flex-grow="{count}"></span>
        }
      </span>
      <small>
        {@shares.map(((kind, count)) => "{count} {kind.label.lower_ascii()}").join(" · ")}
      </small>
    </span>
    if @loose > 0 {
      <span class="count loose" data-tip={@loose.with_noun("loose end", "loose ends")}>
        "{@loose}"
      </span>
    }
  </button>
}
