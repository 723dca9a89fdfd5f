// Fields that several kinds of request share.
import error
import json { Json }
import unicode
import server/owned
import ./fiber { Grams }

// People compare these by eye, so one can't differ from another by a space at its end.
pub type Name = Text
  where 1 <= it.char_count() <= 100 and it == unicode.trim(it),
    "must have 1 to 100 characters, and no space at either end"

type Prose = Text
  where not it.is_blank() and it.char_count() <= 1000, "must have 1 to 1,000 characters"

// Postgres can't save a null character, and its refusal names no field.
pub type Reason = Prose where not it.contains("\u{0}"), "can't have a null character"

// The body of a withdrawal or a voiding.
pub data Explanation is Json { reason: Reason }

pub type Weight = Grams where it >= 1

// A list's `after` and `limit`.
pub type Paging = owned.Wanted<200>

// A 400 about a field whose value has the right type, but can't be accepted.
pub fn invalid(field: Str, reason: Literal) -> error.Error {
  error.with_field(error.bad_request("{reason}"), field)
}

// How far a client's clock may be ahead of ours.
const clock_skew = 5m

// The starts of the years 0 and 10000. An offset can name a time outside those, but RFC 3339 can't
// write it in UTC, so an auditor's client might not be able to read any report that had it.
const earliest_time = Moment.from_seconds(-62_167_219_200)
const end_of_time = Moment.from_seconds(253_402_300_800)

// A time in a request. A Moment would silently drop what's finer than a microsecond, so fiber could
// seem to come sooner than it did. The only way to get one from this is to have it checked.
pub type SentTime { written: Text, moment: Moment }

pub SentTime is Shown {
  fn text(self) -> Text { @written }
}

pub SentTime is FromText {
  misfit = "must be a date and time, such as 2026-01-02T03:04:05Z"

  // `time.parse` would call a time malformed just for being outside the years that it can write.
  fn read(text: Str) -> SentTime? {
    SentTime { written: text, moment: try json.try_decode<Moment>(json.quote(text)) }
  }
}

// This goes by the text, since a fraction may have any number of digits.
fn SentTime.is_finer_than_microsecond(self) -> Bool {
  fraction = @written.cut('.').1 else return false
  (digits, _) = unicode.split_prefix_where(fraction, c => c.is_digit())
  digits.bytes.find_last_where(digit => digit != '0') is some(last) and last >= 6
}

// Refuses a time that couldn't be saved exactly, or shown again.
pub fn SentTime.checked(self, field: Str) -> Moment {
  if @moment < earliest_time { fail invalid(field, "can't be before the year 0") }
  if @moment >= end_of_time { fail invalid(field, "can't be after the year 9999") }
  if @is_finer_than_microsecond() { fail invalid(field, "can't be finer than a microsecond") }
  @moment
}

// The books record what has happened, and not what's planned.
pub fn SentTime.checked_as_past(self, field: Str) -> Moment {
  if @moment > Clock.now() + clock_skew { fail invalid(field, "can't be in the future") }
  @checked(field)
}
