// What the clerk is asked before a void.
import ./minutes { minutes_of, summary_of }
import ./trial { Trial }
import ./voiding { Difference, Forecast, Lines }

pub data Question { title: Text, detail: Text, accept: Text }

// The jury list comes first, since a long quotation would push it out of sight.
pub fn question_for(trial: Trial, lines: Lines, forecast: Forecast) -> Question {
  effect = of_forecast(forecast)
  advice = "If the judge changed a ruling, record the new one instead."
  match lines {
    :one(number) => Question {
      title: "Void entry {number}?",
      detail: "{effect}\n\n“{summary_of(trial, lines)}” will count for nothing, as if it had never been said. {advice}",
      accept: "Void it",
    }
    :all(group) => {
      quoted = minutes_of(trial)
        .filter(line => line.group == group and not line.is_void)
        .map(line => "{line.number}. {line.summary()}")
      Question {
        title: "Void all that stand of entries {group.text()}?",
        detail: "{effect}\n\nThese lines will count for nothing, as if they had never been said. {advice}\n\n{quoted.join("\n")}",
        accept: "Void {quoted.size.with_noun("line", "lines")}",
      }
    }
  }
}

fn of_forecast(forecast: Forecast) -> Text {
  match forecast {
    :refused => "The jury list wouldn't change, since a later entry has to be voided first."
    :allowed([]) => "The jury list wouldn't change."
    :allowed(changes) => "The jury list would change:\n{changes.flat_map(of_difference).join("\n")}"
  }
}

fn of_difference(change: Difference) -> List<Text> {
  was = change.mark.of_version(change.old_version)
  now = change.mark.of_version(change.new_version)
  var said = List<Text>()
  if not change.added.is_empty() { said.push("{change.added.cite()} of {now} would be added.") }
  if not change.taken_off.is_empty() {
    said.push("{change.taken_off.cite()} of {was} would be taken off.")
  }

  if change.is_replaced {
    bare = if change.uncovered.is_empty() { "" } else { ", uncovering {change.uncovered.cite()}" }
    said.push("{now} would take {was}'s place{bare}.")
  }

  for limit in change.lost_limits {
    said.push(
      "Entry {limit.admission}'s limit, “{limit.words}”, would go, while {limit.pages.cite()} of {now} would stay."
    )
  }

  said
}
