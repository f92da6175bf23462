// The one purpose for which the judge admitted some pages, in the judge's words.
import unicode

pub const longest = 200

pub type Limit = Text
  where 1 <= it.char_count() <= longest and not it.has('\n') and not it.has('\r')

pub data Unfit {}

// Reads what a clerk types. A blank is no limit.
pub fn parse(typed: Str) -> Limit? {
  words = unicode.trim(typed)
  if words.is_empty() { return none }
  Limit.of(words) else fail Unfit {}
}
