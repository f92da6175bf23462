// Adding exhibits to the list, and correcting it.
import ../court
import ../desk
import ../rules/exhibit { Exhibit, Listing, Mark, Party, clash_with }
import ../rules/listings { already_listed, next_number, parse_list, parse_number }
import ../rules/pages { parse_count }
import ../rules/trial { Refusal }
import ./form_dialog { FormDialog }

pub view ExhibitForm(existing: Exhibit?) {
  var party = existing?.mark.party else Party.of_side(court.record.presenting_side())
  var typed_number: Text? = existing?.mark.number
  var title = existing?.title else ""
  var count = "{existing?.page_count else 1}"

  // Until the clerk types a number, it's the chosen party's next one.
  live number = @typed_number else "{next_number(court.exhibits, @party)}"
  live mark = parse_number(@number).map(valid => Mark { party: @party, number: valid })
  live page_count = parse_count(@count)
  live problem = find_problem()

  fn find_problem() -> Text? {
    wanted = @mark else return "A number has up to eight digits, letters or dots."
    pages = @page_count else return "An exhibit has from 1 to 9,999 pages."
    if clash_with(wanted, court.exhibits, id: existing?.id) is some(listed) {
      return already_listed(wanted, listed)
    }

    if existing is some(exhibit) and not exhibit.can_end_at(pages) {
      return Refusal.pages_in_use.reason
    }

    none
  }

  fn save() {
    listing = Listing {
      mark: @mark else return,
      // A pasted description may have spaces at its ends, and trimming them would be minuted.
      title: if @title == existing?.title { @title } else { @title.trim() },
      page_count: @page_count else return,
    }

    if existing is some(exhibit) { court.amend(exhibit.id, listing) } else { add([listing]) }
    desk.dismiss()
  }

  <FormDialog
    title={if existing is none { "Add an exhibit" } else { "Edit the exhibit" }}
    accept="Save"
    is_ready={@problem is none and not @title.is_blank()}
    on.accept={save()}
  >
    <label>
      "Description" <input autofocus placeholder="Letter of June 3" value={edit @title}/>
    </label>
    <div class="fields">
      <label>
        "Party"
        <select value={edit @party}>
          <option value="plaintiff">{court.caption.name_of(:plaintiff)}</option>
          <option value="defense">"Defense"</option>
          <option value="joint">"Joint"</option>
        </select>
      </label>
      <label>"Number" <input value={@number} on.input={@typed_number = value}/></label>
      <label>"Page count" <input inputmode="numeric" value={edit @count}/></label>
    </div>
    if @problem is some(problem) { <p class="danger" role="alert">{problem}</p> }
    <p class="muted">"The description is printed on the jury list, so keep it neutral."</p>
  </FormDialog>
}

pub view PasteForm() {
  var text = ""
  live pasted = parse_list(@text, court.exhibits)

  fn save() {
    add(@pasted.listings)
    desk.dismiss()
  }

  <FormDialog
    title="Paste counsel's list"
    accept="Add {@pasted.listings.size.with_noun("exhibit", "exhibits")}"
    is_ready={@pasted.problems.is_empty() and not @pasted.listings.is_empty()}
    on.accept={save()}
  >
    <p class="muted">
      "Give each exhibit a line with its mark (P, D or J), its description and how many pages it has. Three columns from a spreadsheet will do."
    </p>
    <textarea
      autofocus
      rows="8"
      aria-label="Exhibit list"
      placeholder="P-12, Letter of June 3, 2\nD-A, Text messages, 14"
      value={edit @text}
    ></textarea>
    <div role="status">
      for problem in @pasted.problems { <p class="danger">{problem}</p> }
    </div>
  </FormDialog>
}

fn add(take added: List<Listing>) {
  first = added[0].mark
  court.add(added)
  if court.exhibits.first_where(each => each.mark == first) is some(exhibit) {
    desk.open(exhibit.id)
  }
}
