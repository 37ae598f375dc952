// Every rule for a name. A new one has to be on one line, and can't be blank.
import error

// ## Accounts

// Only a request has this type. A saved account's name is any text, since earlier releases took
// some that this refuses.
pub type NewAccountName = Text
  where 1 <= it.char_count() <= 100,
    is_one_line(it), "must be on one line",
    not it.is_blank(), "can't be blank"

// ## Holders and drivers

// This is looser than the rule for a new name, and has to stay so. A driver's name is read as this
// type from a saved policy as well as from a request, and earlier releases saved names with
// characters such as U+2028. A stricter type would stop those policies from opening.
pub type PersonName = Text where is_name(it), "must be a name of up to 100 bytes, on one line"

fn is_name(text: Str) -> Bool {
  text.size <= 100 and not text.is_blank() and text.bytes.all(byte => byte >= ' ')
}

// The rest of the rule for a new name, which a route asks of each PersonName that it's given. It
// fails with 400, in the type's own words. A `where` can't take those from a constant.
pub fn check_new(field: Str, name: PersonName) {
  if not is_one_line(name) {
    fail error.with_field(
      error.bad_request("must be a name of up to 100 bytes, on one line"),
      field,
    )
  }
}

// ## Both

// Whether it has no control character, and no line or paragraph separator.
fn is_one_line(text: Str) -> Bool {
  not text.chars.any(char => Int(char) is 0x00..=0x1F | 0x7F..=0x9F | 0x2028 | 0x2029)
}
