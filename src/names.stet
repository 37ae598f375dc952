// What a request may give as a name. A saved name needn't pass, so these stay out of saved types.
import error
import ./coverage { Name }

// Whether it has no control character, and no line or paragraph separator.
pub fn is_one_line(text: Str) -> Bool {
  not text.chars.any(char => Int(char) is 0x00..=0x1F | 0x7F..=0x9F | 0x2028 | 0x2029)
}

// Fails with 400 unless a holder or a driver may be given this name.
pub fn check_new(field: Str, name: Name) {
  if not is_one_line(name) {
    fail error.with_field(
      error.bad_request("must be a name of up to 100 bytes, on one line"),
      field,
    )
  }
}
