import ../desk { Prompt }
import ./entry_forms { ConditionForm, ObjectionForm }
import ./redaction { RedactionForm }

pub view OpenPrompt(prompt: Prompt) {
  match prompt {
    :objection(exhibit, pages) => <ObjectionForm key={exhibit.id} exhibit={exhibit} pages={pages}/>
    :redaction(exhibit) => <RedactionForm key={exhibit.id} exhibit={exhibit}/>
    :condition(exhibit, pages) => <ConditionForm exhibit={exhibit} pages={pages}/>
  }
}
