// The record as a file.
import json
import ./trial { Trial }

pub fn write(trial: Trial) -> Text { json.encode(trial) }

// Decoding tests Trial's claims. Runs of pages are tested here, since a claim on Pages stops Stet
// 56 from proving that decoder.
pub fn open(text: Str) -> Trial? {
  opened = try json.try_decode<Trial>(text)
  is_tidy = opened.exhibits.all(each => each.history.all(made => made.pages.are_runs_apart()))
  if is_tidy { opened } else { none }
}
