import ../desk { Prompt }
import ./entry_forms { ConditionForm, ObjectionForm }

pub view OpenPrompt(prompt: Prompt) {
  match prompt {
    :objection(exhibit, pages) => <ObjectionForm key={exhibit.id} exhibit={exhibit} pages={pages}/>
    :condition(exhibit, pages) => <ConditionForm exhibit={exhibit} pages={pages}/>
  }
}
