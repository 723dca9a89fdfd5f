// Fields that several kinds of request share.
import error
import server/owned

// People compare these by eye, so one can't differ from another by a space at its end.
pub type Name = Text
  where 1 <= it.char_count() <= 100 and it == it.trim(),
    "must have 1 to 100 characters, and no space at either end"

// A list's `after` and `limit`.
pub type Paging = owned.Wanted<200>

// A 400 about a field whose value has the right type, but can't be accepted.
pub fn invalid(field: Str, reason: Literal) -> error.Error {
  error.with_field(error.bad_request("{reason}"), field)
}
