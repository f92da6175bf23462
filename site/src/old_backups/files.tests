// Backups that earlier releases wrote, oldest first. Each has to go on opening, so never change
// their bytes. opening.tests opens them.

// The clerk voided a strike and a tender after later entries had followed them. The rules that a
// record is now checked against as it's read have to allow that.
pub const before_soundness_rules: [u8] = embed "1_before_soundness_rules.json"

// The sample with entry 23 void. It has no checksum, and the void has no line in the minutes.
pub const before_checksums: [u8] = embed "2_before_checksums.json"

// The first backup with a checksum, which stops matching if the record is ever written otherwise.
pub const before_groups: [u8] = embed "3_before_groups.json"

// The sample with a note on entry 21, which mustn't be taken for a limit.
pub const before_limits: [u8] = embed "4_before_limits.json"

// The sample with P-01 admitted beside P-1, from when those were two marks.
pub const before_p01_was_p1: [u8] = embed "5_before_p01_was_p1.json"
