import widgets/dialog
import widgets/shortcuts
import ../commands
import ../desk { Prompt }
import ./case_file { BackupOpener, CaptionForm }
import ./entry_forms {
  AnnotationForm, ConditionForm, GroupConditionForm, GroupObjectionForm, LimitForm, ObjectionForm,
}
import ./listing_forms { ExhibitForm, PasteForm }
import ./read_back_dialog { ReadBackDialog }
import ./redaction { RedactionForm }
import ./resting { RestCheck }
import ./witness_stand { SpellingForm, WitnessForm }

pub view OpenPrompt(prompt: Prompt) {
  match prompt {
    :palette => <shortcuts.Palette
      commands={commands.for_palette}
      on.run={commands.run(value)}
      on.close={desk.dismiss()}
    />
    :help => <Help/>
    :new_case => <CaptionForm is_new={true}/>
    :caption => <CaptionForm is_new={false}/>
    :backup => <BackupOpener/>
    :listing(existing) => <ExhibitForm key={existing?.id} existing={existing}/>
    :pasted_list => <PasteForm/>
    :annotation(entry) => <AnnotationForm key={entry.number} entry={entry}/>
    :limit(entry) => <LimitForm key={entry.number} entry={entry}/>
    :rest(side) => <RestCheck side={side}/>
    :witness => <WitnessForm/>
    :spelling => <SpellingForm/>
    :objection(exhibit, pages) => <ObjectionForm key={exhibit.id} exhibit={exhibit} pages={pages}/>
    :redaction(exhibit) => <RedactionForm key={exhibit.id} exhibit={exhibit}/>
    :condition(exhibit, pages) => <ConditionForm exhibit={exhibit} pages={pages}/>
    :group_objection => <GroupObjectionForm/>
    :group_condition => <GroupConditionForm/>
    :read_back(seen) => <ReadBackDialog seen={seen}/>
  }
}

view Help() {
  <dialog.Dialog aria-label="Keyboard shortcuts" on.close={desk.dismiss()}>
    <h2>"Keyboard shortcuts"</h2>
    <shortcuts.Sheet commands={commands.for_help}/>
    <footer><button on.click={desk.dismiss()}>"Close"</button></footer>
  </dialog.Dialog>
}
