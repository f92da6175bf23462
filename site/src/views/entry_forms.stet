// The entries that take more than a tap.
import ../court
import ../desk
import ../rules/corrections { limit_of }
import ../rules/entry { Entry, Side }
import ../rules/exhibit { Exhibit }
import ../rules/limits
import ../rules/pages { Pages }
import ../rules/witness_index { witnesses }
import ./form_dialog { FormDialog, SidePicker }

const usual_grounds: List<Text> = [
  "Hearsay", "Relevance", "Foundation", "Authenticity", "Unfair prejudice", "Privilege",
  "Best evidence", "Cumulative", "Not disclosed",
]

pub view ObjectionForm(exhibit: Exhibit, pages: Pages) {
  fn save(by: Side, grounds: Str) {
    court.enter(exhibit, :objected(by, grounds), pages)
    desk.dismiss()
  }

  <GroundsForm
    title="Objection to {exhibit.mark.text()}, {pages.cite()}"
    accept="Record objection"
    offered_by={exhibit.last_offered_by()}
    on.save={save(value.0, value.1)}
  />
}

pub view GroupObjectionForm() {
  <GroundsForm
    title="Objection to the group"
    accept="Read it back"
    offered_by={desk.group.filter_map(each => each.last_offered_by()).last()}
    on.save={desk.propose_tap(:object, :objected(value.0, value.1))}
  />
}

view GroundsForm(title: Str, accept: Str, offered_by: Side?, on.save: (Side, Text)) {
  var by = (offered_by else desk.offering_side).opponent()
  var ticked: List<Text> = []
  var other = ""

  fn save() {
    grounds = (@ticked + [@other.trim()]).filter(ground => not ground.is_empty())
    on.save((@by, grounds.join(", ")))
  }

  <FormDialog title={title} accept={accept} on.accept={save()}>
    <SidePicker label="Made by" side={edit @by}/>
    <fieldset class="choices">
      <legend>"Grounds, if any were stated"</legend>
      for ground in usual_grounds {
        <label>
          <input
            type="checkbox"
            checked={@ticked.has(ground)}
            on.change={
              if checked { @ticked.push(ground) } else { @ticked.retain(each => each != ground) }
            }
          />
          {ground}
        </label>
      }
    </fieldset>
    <label>"Other grounds" <input value={edit @other}/></label>
  </FormDialog>
}

pub view ConditionForm(exhibit: Exhibit, pages: Pages) {
  fn save(terms: Str) {
    court.enter(exhibit, :admitted(terms), pages)
    desk.dismiss()
  }

  <TermsForm
    title="Admit {exhibit.mark.text()}, {pages.cite()}, on a condition"
    accept="Record ruling"
    on.save={save(value)}
  />
}

pub view GroupConditionForm() {
  <TermsForm
    title="Admit the group on a condition"
    accept="Read it back"
    on.save={desk.propose_tap(:condition, :admitted(value))}
  />
}

view TermsForm(title: Str, accept: Str, on.save: Text) {
  var terms = ""

  <FormDialog
    title={title}
    accept={accept}
    is_ready={not @terms.is_blank()}
    on.accept={on.save(@terms.trim())}
  >
    <label>
      "The condition"
      <input autofocus placeholder="The custodian must testify" value={edit @terms}/>
    </label>
    <p class="muted">
      "These pages stay off the jury list until you record that the judge found it satisfied, or lifted it."
    </p>
  </FormDialog>
}

pub view AnnotationForm(entry: Entry) {
  var witness = entry.witness else ""
  var note = entry.note

  fn save() {
    court.annotate(entry.number, if @witness.is_empty() { none } else { @witness }, @note.trim())
    desk.dismiss()
  }

  <FormDialog title="Entry {entry.number}" accept="Save" on.accept={save()}>
    <label>
      "Note" <input autofocus placeholder="Transcript 214:6" value={edit @note}/>
    </label>
    <label>
      "Witness"
      <select value={edit @witness}>
        <option value="">"Nobody"</option>
        for name in witnesses(court.record) { <option value={name}>{name}</option> }
      </select>
    </label>
  </FormDialog>
}

pub view LimitForm(entry: Entry) {
  var words: Text = limit_of(court.record.corrections, entry.number) else ""
  live is_unfit = does_not_fit()

  fn does_not_fit() -> Bool {
    _ = limits.parse(@words) catch _ { return true }
    false
  }

  fn save() {
    court.set_limit(entry.number, limits.parse(@words) catch _ { return })
    desk.dismiss()
  }

  <FormDialog
    title="Limit on entry {entry.number}, {entry.pages.cite()}"
    accept="Save"
    is_ready={not @is_unfit}
    on.accept={save()}
  >
    <label>
      "The limit, in the judge's words"
      <input autofocus placeholder="Only to show notice" value={edit @words}/>
    </label>
    if @is_unfit {
      <p class="danger" role="alert">
        "That's too long: a limit is one line of up to {limits.longest} characters."
      </p>
    }
    <p class="muted">"This is printed on the jury list. To remove it, save it blank."</p>
  </FormDialog>
}
