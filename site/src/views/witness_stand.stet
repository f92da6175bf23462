import icons { Icon }
import text_search
import widgets/combobox
import widgets/dialog
import ../court
import ../desk
import ../rules/witness_index { known_spelling, witnesses }
import ./form_dialog { FormDialog, SidePicker }

pub view WitnessStand() {
  <div class="row stand">
    <p>
      <span class="eyebrow">"On the stand"</span>
      <b class="witness" class.present={court.record.witness() is not none}>
        {court.record.witness() else "Nobody"}
      </b>
    </p>
    if court.record.witness() is some(name) {
      <button on.click={court.proceed(:stepped_down(name))}>"Steps down"</button>
    }
    <button aria-label="Call a witness" on.click={desk.ask(:witness)}>
      <Icon name={icons.user_plus}/><span class="wide-only">"Call a witness"</span>
    </button>
  </div>
}

pub view WitnessForm() {
  var typed = ""
  var by = court.record.presenting_side()
  live name = known_spelling(witnesses(court.record), @typed)
  live is_on_stand = court.record.witness() == @name
  live earlier = witnesses(court.record).filter(known => text_search.contains(known, @typed))

  fn save() {
    court.proceed(:called(@name, @by))
    desk.dismiss()
  }

  <FormDialog
    title="Call a witness"
    accept="Takes the stand"
    is_ready={not @name.is_empty() and not @is_on_stand}
    on.accept={save()}
  >
    <label for="witness-name">"Name"</label>
    <combobox.Combobox
      id="witness-name"
      autofocus
      text={@typed}
      options={@earlier}
      no_options=""
      on.input={@typed = value}
      on.pick={@typed = value}
    >
      view row(known) { "Recall {known}" }
    </combobox.Combobox>
    if @is_on_stand {
      <small class="muted">"{@name} is already on the stand."</small>
    }
    <SidePicker label="Called by" side={edit @by}/>
  </FormDialog>
}

pub view SpellingForm() {
  var wrong = witnesses(court.record).last() else ""
  var right = ""
  live others = witnesses(court.record).filter(name => name != @wrong)
  live corrected = known_spelling(@others, @right)

  action save() {
    skip if running

    (from, to) = (copy @wrong, copy @corrected)
    is_sure = not @others.has(to)
      or await dialog.confirm(
        "Are {from} and {to} the same witness?",
        detail: "Their calls and entries will all be under {to}. That can't be undone.",
        accept: "Make them one",
        decline: "Keep them apart",
        is_destructive: true,
      )
    if not is_sure { return }
    court.respell_witness(from, to)
    desk.dismiss()
  }

  <FormDialog
    title="Correct a witness's name"
    accept="Correct it everywhere"
    is_ready={not @corrected.is_empty()}
    on.accept={save()}
  >
    <label>
      "Witness"
      <select value={edit @wrong}>
        for name in witnesses(court.record) { <option value={name}>{name}</option> }
      </select>
    </label>
    <label>"Should be" <input autofocus value={edit @right}/></label>
  </FormDialog>
}
