// Fields that several kinds of request share.
import error
import unicode
import server/owned
import ./fiber { Grams }

// People compare these by eye, so one can't differ from another by a space at its end.
pub type Name = Text
  where 1 <= it.char_count() <= 100 and it == unicode.trim(it),
    "must have 1 to 100 characters, and no space at either end"

pub type Reason = Text
  where not it.is_blank() and it.char_count() <= 1000, "must have 1 to 1,000 characters"

pub type Weight = Grams where it >= 1

// A list's `after` and `limit`.
pub type Paging = owned.Wanted<200>

// A 400 about a field whose value has the right type, but can't be accepted.
pub fn invalid(field: Str, reason: Literal) -> error.Error {
  error.with_field(error.bad_request("{reason}"), field)
}

// How far a client's clock may be ahead of ours.
const clock_skew = 5m

// The starts of the years 0 and 10000. An offset can name a time outside those, but RFC 3339 can't
// write it in UTC, so an auditor's client might not be able to read any report that had it.
const earliest_time = Moment.from_seconds(-62_167_219_200)
const end_of_time = Moment.from_seconds(253_402_300_800)

pub fn require_writable(field: Str, time: Moment) {
  if time < earliest_time { fail invalid(field, "can't be before the year 0") }
  if time >= end_of_time { fail invalid(field, "can't be after the year 9999") }
}

// The books record what has happened, and not what's planned.
pub fn require_past(field: Str, time: Moment) {
  if time > Clock.now() + clock_skew { fail invalid(field, "can't be in the future") }
  require_writable(field, time)
}
