// The trial that this browser holds. Every change goes through here, and is saved at once.
import json { Json }
import storage
import ./rules/trial { Trial }
import ./sample

data Saved { trial: Trial, is_sample: Bool }
Saved is Json

var opened_at = Clock.now()

live store = storage.slot(
  "trial",
  Saved { trial: sample.trial_until(@opened_at), is_sample: true },
  area: :unsent,
)

pub live record = @store.value.trial
pub live caption = @record.caption
pub live exhibits = @record.in_order()
