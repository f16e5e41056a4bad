// Tapes and published halts, for the tests that go from the files to the screen or the report.
import tape/published { halts_header }

pub const sample_tape: Str = embed "../../sample/tape.csv"
pub const sample_halts: Str = embed "../../sample/halts.csv"

// ACME halts from 09:30:16.4 to 09:35:16.9, BOLT halts at 10:00:15 for good, and CALM has no
// quotes.
pub const day_records = """
  instrument,ACME,Acme Industries
  instrument,BOLT,Bolt Motors
  instrument,CALM,Calm Foods
  band,34200000000000,ACME,95,105
  band,34200000000000,BOLT,19,21
  quote,34200000000000,BOLT,19.9,20.1
  quote,34201400000000,ACME,105,105.04
  quote,34516900000000,ACME,101,101.04
  band,36000000000000,BOLT,20.1,22

  """

pub const day_tape = day_records + "end,57600000000000\n"

pub const day_halts = halts_header + """
  CALM,36015000000000,36315000000000,LULD
  BOLT,36019000000000,,LUDP
  ACME,34216000000000,34516000000000,LULD
  ZZZ,35000000000000,35300000000000,LULD
  CALM,40000000000000,,"News, pending"
  ACME,60000000000000,,LULD

  """

// ACME's halt on that tape, published exactly, and its row in the report up to the published line.
pub const exact_halt = "ACME,34216400000000,34516900000000,LULD\n"
pub const exact_row = "ACME,Matches,09:30:16.400000000,09:35:16.900000000,09:30:16.400000000,09:35:16.900000000,0.000000000,0.000000000,LULD,7"

// A is limit up from the first nanosecond, and only B's quote shows that 20 seconds pass.
pub const quiet_after_limit = """
  instrument,A,Acme
  instrument,B,Bolt
  band,0,A,95,105
  quote,1,A,105,106
  quote,20000000000,B,1,2

  """

// ACME alone, with a band from 95 to 105 and no quotes yet.
pub const acme_opening = "instrument,ACME,Acme Industries\nband,34200000000000,ACME,95,105\n"

// A quote inside the band at 10:00:00.
pub const reopening = "quote,36000000000000,ACME,101,101.04"

// ACME is limit up from 09:30:01, on line 3, and the `later` lines follow. By default its halt runs
// from 09:30:16 to 10:00:00, and the tape ends at 16:00:00.
pub fn acme_tape(later: [Str] = [reopening], end: Str? = "57600000000000") -> Text {
  var text = acme_opening + "quote,34201000000000,ACME,105,105.04\n"
  for line in later { text.add("{line}\n") }
  if end is some(time) { text.add("end,{time}\n") }
  text
}

// A quote at the limit at 09:40:00, which ends ACME's first halt and begins a second from 09:40:15.
pub const requote = "quote,34800000000000,ACME,105,105.04"

// A published file with one halt of ACME for news, from 09:30:10 to 10:00:00 unless it's told
// otherwise.
pub fn news_halts(start: Str = "34210000000000", end: Str = "36000000000000") -> Text {
  "{halts_header}ACME,{start},{end},T1\n"
}

// A spreadsheet or a terminal would act on the last three rows' symbols and reasons.
pub const hostile_halts = halts_header + """
  ACME,34216000000000,34516000000000,LULD
  ACME,40000000000000,41000000000000,=1+1
  @X,42000000000000,43000000000000,"-SUM(1,2)"
  ACME,44000000000000,45000000000000,a\x1b[2J=b

  """

// Times on each clock, and at its edges.
pub table Reading | nanos: Int                | is_from_1970: Bool | shown: Str {
  zero            | 0                         | false              | "00:00:00.000000000"
  opening         | 34_200_000_000_001        | false              | "09:30:00.000000001"
  almost_a_week   | 604_799_999_999_999       | false              | "1970-01-07 23:59:59.999999999 UTC"
  a_year          | 31_536_000_000_000_000    | true               | "1971-01-01 00:00:00.000000000 UTC"
  today           | 1_799_245_800_000_000_001 | true               | "2027-01-06 14:30:00.000000001 UTC"
}

// Generated tapes use few names, gaps and prices, so that their records often tie.
pub type Name = a | b | c
pub type Gap = Int where 0 <= it <= 20
pub type Bid = Int where 1 <= it <= 5
