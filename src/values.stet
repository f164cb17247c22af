// The values that callers send. Each is checked against its type as the request is read.
import error
import server/owned

// A distance along a line in miles, exact to a thousandth.
pub type Miles = Decimal(3)
pub type Milepost = Miles where 0 <= it < 100_000

pub fn check_range(from: Milepost, to: Milepost) {
  if from >= to {
    fail error.bad_request("from_milepost must be below to_milepost", code: "empty_range")
  }
}

// A limit of 0 stops trains.
pub type Mph = Int where 0 <= it <= 500

// A track's normal speed, or a temporary repair's, neither of which can stop trains.
pub type MovingMph = Mph where it >= 1

// Postgres can't store a NUL.
type StorableText = Text where not it.has('\u{0}'), "can't contain a NUL character"

pub type Name = StorableText
  where not it.is_blank() and it.char_count() <= 100, "must have 1 to 100 characters"

pub type Description = StorableText
  where not it.is_blank() and it.char_count() <= 1_000, "must have 1 to 1,000 characters"

// A list's `after` and `limit`, from the query string.
pub type Paging = owned.Wanted<100>
