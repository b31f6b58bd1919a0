// The kinds of value that staff enter, with their limits.
import error
import smtp
import time

// An id that staff choose, such as "nsf" or "R01-GM123456". It's safe in a path.
pub type Id = Text
  where 1 <= it.size <= 64 and is_id(it), "must be 1 to 64 letters, digits, '-' or '_'"

fn is_id(text: Str) -> Bool {
  text.bytes.all(byte => byte.is_letter() or byte.is_digit() or byte == '-' or byte == '_')
}

pub type Name = Text where 1 <= it.size <= 400, "must be 1 to 400 bytes"

pub type Email = Text where smtp.Address.parse(it) is not none, "must be an email address"

// The range leaves room to count forward and roll without running off the calendar.
pub type EnteredDate = time.Date where 1900 <= it.year <= 2999, "must be in the years 1900 to 2999"

pub type PageSize = Int where 1 <= it <= 1_000

// Fails with 400, naming the field, unless `is_valid`.
pub fn check_that(field: Str, is_valid: Bool, message: Literal) {
  claim succeeds == is_valid

  _ = error.check_field(field, if is_valid { some(()) } else { none }, message)
}

// Checks the id in a path that may create a row.
pub fn check_id(id: Str) {
  check_that("id", Id.of(id) is not none, "must be 1 to 64 letters, digits, '-' or '_'")
}
