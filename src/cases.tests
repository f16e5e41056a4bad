// A tape and its published halts, for the tests that go from the files to the screen or the report.
import tape/published { halts_header }

pub const day_tape = """
  instrument,ACME,Acme Industries
  instrument,BOLT,Bolt Motors
  instrument,CALM,Calm Foods
  band,34200000000000,ACME,95,105
  band,34200000000000,BOLT,19,21
  quote,34200000000000,BOLT,19.9,20.1
  quote,34201400000000,ACME,105,105.04
  quote,34516900000000,ACME,101,101.04
  band,36000000000000,BOLT,20.1,22
  end,57600000000000

  """

pub const day_halts = halts_header + """
  CALM,36015000000000,36315000000000,LULD
  BOLT,36019000000000,,LUDP
  ACME,34216000000000,34516000000000,LULD
  ZZZ,35000000000000,35300000000000,LULD
  CALM,40000000000000,,"News, pending"
  ACME,60000000000000,,LULD

  """

// ACME is halted for news during a limit state. Its rebuilt halt runs from 09:30:16 to 10:00:00.
pub const news_tape = """
  instrument,ACME,Acme Industries
  instrument,BOLT,Bolt Motors
  band,34200000000000,ACME,95,105
  quote,34201000000000,ACME,105,105.04
  quote,36000000000000,ACME,101,101.04
  end,57600000000000

  """

// A published file with one halt of ACME for news, from 09:30:10 to 10:00:00 unless it's told
// otherwise.
pub fn news_halts(start: Str = "34210000000000", end: Str = "36000000000000") -> Text {
  "{halts_header}ACME,{start},{end},T1\n"
}

// ACME is quoted at its limit again during the news, so a second halt is rebuilt from 09:40:15.
pub const requoted_tape = news_tape.replace(
  "quote,36000000000000",
  "quote,34800000000000,ACME,105,105.04\nquote,36000000000000",
)

// ACME alone. Its limit state begins at 09:30:01, and its halt runs from 09:30:16 to 10:00:00.
pub const acme_tape = news_tape.replace("instrument,BOLT,Bolt Motors\n", "")

// A spreadsheet or a terminal would act on the last three rows' symbols and reasons.
pub const hostile_halts = halts_header + """
  ACME,34216000000000,34516000000000,LULD
  ACME,40000000000000,41000000000000,=1+1
  @X,42000000000000,43000000000000,"-SUM(1,2)"
  ACME,44000000000000,45000000000000,a\x1b[2J=b

  """

// Times on each clock, and at its edges.
pub table Reading | nanos: Int                | is_from_1970: Bool | shown: Str {
  zero            | 0                         | false              | "00:00:00.000000000"
  opening         | 34_200_000_000_001        | false              | "09:30:00.000000001"
  almost_a_week   | 604_799_999_999_999       | false              | "1970-01-07 23:59:59.999999999 UTC"
  a_year          | 31_536_000_000_000_000    | true               | "1971-01-01 00:00:00.000000000 UTC"
  today           | 1_799_245_800_000_000_001 | true               | "2027-01-06 14:30:00.000000001 UTC"
}
