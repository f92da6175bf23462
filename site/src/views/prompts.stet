import ../desk { Prompt }
import ./entry_forms { AnnotationForm, ConditionForm, ObjectionForm }
import ./redaction { RedactionForm }
import ./resting { RestCheck }
import ./witness_stand { WitnessForm }

pub view OpenPrompt(prompt: Prompt) {
  match prompt {
    :annotation(entry) => <AnnotationForm key={entry.number} entry={entry}/>
    :rest(side) => <RestCheck side={side}/>
    :witness => <WitnessForm/>
    :objection(exhibit, pages) => <ObjectionForm key={exhibit.id} exhibit={exhibit} pages={pages}/>
    :redaction(exhibit) => <RedactionForm key={exhibit.id} exhibit={exhibit}/>
    :condition(exhibit, pages) => <ConditionForm exhibit={exhibit} pages={pages}/>
  }
}
