// Lengths of time in seconds, as the command line gives the tolerance and the report gives a gap.
import market { Tolerance }

type Exact = Decimal(9)

// With all nine decimals.
pub fn text_of(nanos: Int) -> Text { Exact.units(nanos).text() }

pub data Seconds { nanos: Tolerance }

pub Seconds is Shown {
  fn text(self) -> Text { text_of(@nanos) }
}

pub Seconds is FromText {
  misfit = "must be a number of seconds from 0 to 10, with up to nine decimals"

  fn read(text: Str) -> Seconds? {
    // A Decimal would also take a sign, an exponent or a tenth decimal of 0.
    (whole, rest) = text.cut('.')
    fraction = rest else ""
    if fraction.size > 9 or not (whole + fraction).bytes.all(byte => byte.is_digit()) {
      return none
    }

    exact = try Exact.read(text)
    Seconds { nanos: try Tolerance.of(exact.units) }
  }
}

test "seconds are read to the nanosecond" {
  (text, nanos) = each(
    ("0", 0),
    ("0.000000001", 1),
    ("0.399999999", 399_999_999),
    (".5", 500_000_000),
    ("1", 1_000_000_000),
    ("10.000000000", 10_000_000_000),
  )
  expect Seconds.read(text)?.nanos == nanos
}

expect Seconds.read(each("", ".", "11", "-0", "+1", "1e0", "1.0000000000", " 1", "1,5", "1.2.3"))
  is none
