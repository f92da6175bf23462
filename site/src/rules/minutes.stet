// The whole record as one run of lines, in the order that they were written.
import ./corrections { mark_at }
import ./entry { Group }
import ./trial { Trial }
import ./voiding { Lines }
import ./wording

pub data Line {
  number: Int,
  at: Moment,
  mark: Text = "",
  pages: Text = "",
  said: Text,
  witness: Text = "",
  group: Group? = none,
  is_void: Bool,
  can_be_voided: Bool,
}

pub fn Line.summary(self) -> Text {
  if @pages.is_empty() { @said } else { "{@mark}, {@pages}. {@said}" }
}

pub fn minutes_of(trial: Trial) -> List<Line> {
  var lines = trial.proceedings.map(each => Line {
    number: each.number,
    at: each.at,
    said: wording.of_step(each.step, trial.caption),
    is_void: each.is_void,
    can_be_voided: not each.is_void,
  })

  for each in trial.corrections {
    lines.push(Line {
      number: each.number,
      at: each.at,
      mark: if each.change is :amended(_, _, now) { now.mark.text() } else { "" },
      said: wording.of_change(each.change),
      is_void: false,
      can_be_voided: false,
    })
  }

  for exhibit in trial.exhibits {
    for entry in exhibit.history {
      mark = mark_at(trial.corrections, exhibit, entry.number)
      said = wording.of_act(entry.act, exhibit, mark, trial.caption)
      lines.push(Line {
        number: entry.number,
        at: entry.at,
        mark: mark.text(),
        pages: entry.pages.cite(),
        said: if entry.note.is_empty() { said } else { "{said} ({entry.note})" },
        witness: entry.witness else "",
        group: entry.group,
        is_void: entry.is_void,
        can_be_voided: not entry.is_void,
      })
    }
  }

  lines.sorted_by(line => line.number)
}

// What one line says, or what all of a group's lines do.
pub fn summary_of(trial: Trial, lines: Lines) -> Text {
  minutes = minutes_of(trial)
  match lines {
    :one(number) => minutes.first_where(line => line.number == number)?.summary() else ""
    :all(group) => "Entries {group.text()}. {minutes.first_where(line => line.number == group.last)?.said else ""}"
  }
}
