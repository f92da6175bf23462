// The record as a file, with a checksum that shows whether an accident has changed it.
import crc
import json { Json }
import ./trial { Trial }

// Older backups are a bare Trial. This shares no field with one, so damage can't make it pass for
// one of those.
data Backup { checksum: u32, record: Trial }
Backup is Json { is_saved = true }

// A backup from before there were checksums can't be checked.
pub data Opened { record: Trial, is_checked: Bool }

pub fn write(record: Trial) -> Text {
  json.encode(Backup { checksum: checksum_of(record), record })
}

// Decoding either kind tests Trial's claims.
pub fn open(text: Str) -> Opened? {
  backup = json.decode_strict<Backup>(text) catch _ { return open_unchecked(text) }
  if backup.checksum != checksum_of(backup.record) { return none }
  Opened { record: backup.record, is_checked: true }
}

pub proof fn an_untouched_backup_opens(record: Trial) {
  claim open(write(record)) == Opened { record, is_checked: true }
}

// This is of the record as the page writes it, so a file's spacing doesn't matter. A field that's
// added to the record has to be left out while it's empty, or earlier backups won't open.
fn checksum_of(record: Trial) -> u32 { crc.crc32(0, json.encode(record)) }

// Runs of pages are tested here, since a claim on Pages stops Stet 56 from proving that decoder.
fn open_unchecked(text: Str) -> Opened? {
  record = try json.try_decode<Trial>(text)
  is_tidy = record.exhibits.all(each => each.history.all(made => made.pages.are_runs_apart()))
  if is_tidy { Opened { record, is_checked: false } } else { none }
}
