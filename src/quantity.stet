// Numbers, durations and sizes, held exactly, so that 90s, 1.5m and PT1M30S are one quantity.
import big { Integer, Nat }
import scan

// A fraction in its lowest terms, so `==` compares amounts.
pub type Amount { numerator: Integer, denominator: Nat }

pub type Kind = number | duration | size

// A duration's amount is in nanoseconds, and a size's is in bytes.
pub data Quantity { kind: Kind, amount: Amount }

const digits = ascii_set("0123456789")
const second = 1_000_000_000

fn fraction(is_negative: Bool, numerator: Nat, denominator: Nat) -> Amount {
  common = numerator.gcd(denominator)
  top = numerator.div_rem(common) else panic("a denominator is never zero")
  bottom = denominator.div_rem(common) else panic("a denominator is never zero")
  Amount {
    numerator: Integer.from_sign_and_magnitude(is_negative, top.quotient),
    denominator: bottom.quotient,
  }
}

fn power_of_ten(exponent: Size) -> Nat { Nat.from_u64(10).pow(exponent) }

// An unsigned decimal, whose value is `digits / 10^places`.
data Numeral { digits: Nat, places: Size }

fn Numeral.times(self, factor: Int) -> Numeral {
  Numeral { ..self, digits: @digits.mul(Nat.from_u64(u64(factor))) }
}

fn Numeral.plus(self, other: Numeral) -> Numeral {
  places = max(@places, other.places)
  left = @digits.mul(power_of_ten(places - @places))
  right = other.digits.mul(power_of_ten(places - other.places))
  Numeral { digits: left.add(right), places }
}

fn Numeral.amount(self, is_negative: Bool) -> Amount {
  fraction(is_negative, @digits, power_of_ten(@places))
}

fn read_decimal(edit input: scan.Scanner) -> Numeral? {
  whole = input.eat_while(digits)
  var decimals = ""
  if input.eat(".") {
    decimals = input.eat_while(digits)
    if decimals.is_empty() { return none }
  }

  written = "{whole}{decimals}"
  Numeral { digits: try Nat.parse_decimal(written, written.size), places: decimals.size }
}

// A leading zero makes a code or a file mode, such as 0755, which is compared as text. So does an
// exponent that no float has, as in the commit hash 12e4567.
fn parse_number(text: Str) -> Numeral? {
  if text.starts_with("0") and text.get(1) is some(next) and next.is_digit() { return none }
  var input = scan.new(text)
  number = try read_decimal(edit input)
  if input.is_at_end() { return number }
  if not (input.eat("e") or input.eat("E")) { return none }
  exponent = try input.rest.to_int()
  if not -999 <= exponent <= 999 { return none }
  if exponent < 0 {
    return Numeral { ..number, places: number.places - exponent }
  }

  Numeral { ..number, digits: number.digits.mul(power_of_ten(exponent)) }
}

table nanoseconds_in(unit: Str) -> Int? {
  "ns" or "nanosecond" or "nanoseconds"     => 1
  "us" or "microsecond" or "microseconds"   => 1_000
  "\u{b5}s" or "\u{3bc}s"                   => 1_000  // µs, with a micro sign or a Greek mu
  "ms" or "millisecond" or "milliseconds"   => 1_000_000
  "s" or "sec" or "secs" or "second" or "seconds" => second
  "m" or "min" or "mins" or "minute" or "minutes" => 60 * second
  "h" or "hr" or "hrs" or "hour" or "hours" => 3_600 * second
  "d" or "day" or "days"                    => 86_400 * second
  "w" or "week" or "weeks"                  => 604_800 * second
  else                                      => none
}

// Reads one or more terms, as in 1h30m or "1 hour 30 minutes".
fn parse_duration(text: Str) -> Numeral? {
  var input = scan.new(text), total = Numeral { digits: Nat.zero(), places: 0 }
  loop {
    count = try read_decimal(edit input)
    input.skip_while(" ")
    unit = input.eat_chars_while(c => not c.is_digit() and c != ' ')
    if unit == "M" { return none }  // This is mega, and not minutes.
    total = total.plus(count.times(try nanoseconds_in(unit.lower_ascii())))
    input.skip_while(" ")
    if input.is_at_end() { return total }
  }
}

// Reads ISO 8601's form, as in P1DT12H. Months and years have no fixed length, so they stay text.
fn parse_iso_duration(text: Str) -> Numeral? {
  (days, clock) = (try text.strip_prefix("P")).cut('T')
  if days.has('M') or text != text.upper_ascii() { return none }
  parse_duration("{days}{clock else ""}".lower_ascii())
}

fn bytes_in(unit: Str) -> Int? {
  if unit == "m" { return none }
  lower = unit.lower_ascii()
  if lower is "b" | "byte" | "bytes" { return 1 }
  prefix = lower.trim_suffix("b")
  power = try ["k", "m", "g", "t", "p"].find(prefix.trim_suffix("i"))
  base = if prefix.ends_with("i") { 1024 } else { 1000 }
  base.pow(power + 1)
}

fn parse_size(text: Str) -> Numeral? {
  var input = scan.new(text)
  count = try read_decimal(edit input)
  count.times(try bytes_in(input.rest.trim_start()))
}

// Returns none unless all of `text` is one number, duration or size.
pub fn parse(text: Str) -> Quantity? {
  is_negative = text.starts_with("-")
  unsigned = text.trim_prefix("-")
  if parse_number(unsigned) is some(number) {
    return Quantity { kind: :number, amount: number.amount(is_negative) }
  }

  if (parse_duration(unsigned) else parse_iso_duration(unsigned)) is some(nanoseconds) {
    return Quantity { kind: :duration, amount: nanoseconds.amount(is_negative) }
  }

  Quantity { kind: :size, amount: (try parse_size(unsigned)).amount(is_negative) }
}

// Reads a positive factor, such as 3, 3x, 1.5 or 1/3.
pub fn parse_factor(text: Str) -> Amount? {
  (above, below) = text.trim_suffix("x").cut('/')
  top = try parse_number(above)
  bottom = try parse_number(below else "1")
  if top.digits.is_zero() or bottom.digits.is_zero() { return none }
  numerator = top.digits.mul(power_of_ten(bottom.places))
  fraction(false, numerator, bottom.digits.mul(power_of_ten(top.places)))
}

pub fn Quantity.is_multiple_of(self, base: Quantity, factor: Amount) -> Bool {
  // The comparison is exact, with no rounding at any size.
  claim result
    == (@kind == base.kind
      and @amount.numerator.value() * base.amount.denominator.value() * factor.denominator.value()
        == base.amount.numerator.value() * factor.numerator.value() * @amount.denominator.value())

  left = @amount.numerator.mul(base.amount.denominator.mul(factor.denominator).to_integer())
  right = base.amount.numerator.mul(factor.numerator).mul(@amount.denominator.to_integer())
  @kind == base.kind and left.compare(right) == 0
}
