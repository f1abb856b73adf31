// Reads and writes amounts of money, which are counted in cents.

pub type Cents = Int where it >= 0

// What one cell may hold, which is up to 999,999,999.99.
pub type Amount = Int where 0 <= it <= 99_999_999_999

// Reads an amount such as 800, 950.5 or $1,450.50.
pub fn parse(text: Str) -> Amount? {
  (whole, fraction) = text.trim_prefix("$").cut('.')
  decimals = fraction else "00"
  if whole.is_empty() or not has_sound_commas(whole) or decimals.size is not 1..=2 { return none }
  Amount.of(try (whole.replace(",", "") + decimals.pad_end(2, '0')).parse_digits(10))
}

// Whether there are no commas, or there's one between each group of thousands and the next.
fn has_sound_commas(whole: Str) -> Bool {
  (first, some(rest)) = whole.cut(',') else return true
  1 <= first.size <= 3 and rest.split(',').all(group => group.size == 3)
}

pub fn exact(cents: Cents) -> Text { "{(cents / 100).with_commas()}.{(cents % 100).zero_pad(2)}" }

// Whole units, with halves up.
pub fn whole(cents: Cents) -> Text { ((cents + 50) / 100).with_commas() }

// Like `whole`, for a forecast of this many cents.
pub fn estimate(cents: F64) -> Text { round_to_units(cents).to_fixed(0).with_commas() }

pub fn round_to_units(cents: F64) -> F64 { round_half_up(cents / 100.0) }

pub fn round_half_up(value: F64) -> F64 { (value + rounding_error(value)).round() }

// Whether this value is above the limit by more than floats can account for.
pub fn exceeds(value: F64, limit: F64) -> Bool { value > limit + rounding_error(limit) }

// A fifth of a visit at 502.50 is 100.5, but its float may miss that by up to this much.
fn rounding_error(value: F64) -> F64 { min(value * 1e-12, 0.001) }
