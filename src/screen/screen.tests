import market { Price, Record, minute, second }
import extra/tui { Frame }
import rules/listings { session_from, stuck_at_limit }
import rules/timeline { Timeline }
import ./fixtures { acme_session, band, halt, quote, small_session }
import ./wording { clock, instant, price }

const left = "\x1b[D"
const right = "\x1b[C"
const down = "\x1b[B"
const end_key = "\x1b[F"
const escape = "\x1b"

fn render(edit terminal: ui.Session, edit app: App, session: Session) -> Frame {
  terminal.render((edit provider) => with ui.View = edit provider { app.show(session) })
}

// What the analyst sees at 80 by 24, after these keys.
pub fn screen_after(keys: Str, session: Session = small_session()) -> Text {
  var app = App.new(session), terminal = ui.Session.new((80, 24))
  terminal.send_keys(keys, uses_alt: false)
  render(edit terminal, edit app, session).text()
}

test "the timeline has each state's start, end and quote" {
  text = screen_after("acme\rh")
  expect text.contains("""
    State      Start              End                  Lasted Cause: bid / ask
    Normal     09:30:00.000000000 09:35:00.000000000    5m 0s 99.99 / 100.01
    Limit up   09:35:00.000000000 09:35:04.000000000       4s 105.00 / 105.02
    Normal     09:35:04.000000000 09:40:00.000000000   4m 56s 104.50 / 104.60
    Limit down 09:40:00.000000000 09:40:15.000000000      15s none / 95.00
    Halted     09:40:15.000000000 09:45:20.000000000    5m 5s none / 95.00
    Normal     09:45:20.000000000 10:10:00.000000000  24m 40s 96.00 / 96.125
    Limit up   10:10:00.000000000 10:10:15.000000000      15s 96.00 / 96.125
    Halted     10:10:15.000000000 10:15:15.000000000    5m 0s 96.00 / 96.125
    Normal     10:15:15.000000000 open at tape's end 14m 45s+ 90.00 / 91.00
    """)
  expect text.contains("""
    ╭ Halted, state 5 of 9 ────────────────────────────────────────────────────────╮
    │ The limit state that this quote began was unresolved for 15 seconds.         │
    │ Start  09:40:15.000000000 (34815000000000 ns)                                │
    │ End    09:45:20.000000000, after 5m 5s                                       │
    │ Quote  09:40:00.000000000  bid none, ask 95.00  (line 9)                     │
    │ Band   09:30:00.000000000  95.00 to 105.00  (line 5)                         │
    """)
}

test "the arrows step between transitions, and stop at the ends" {
  expect screen_after("acme\r{left}").contains("Normal, state 1 of 9")
  expect screen_after("acme\r{right}").contains("Limit up, state 2 of 9")
  expect screen_after("acme\r{down}{right}{right}{left}").contains("Normal, state 3 of 9")
  expect screen_after("acme\r{end_key}{right}").contains("Normal, state 9 of 9")
}

test "h goes round the halts" {
  expect screen_after("acme\rhh").contains("Halted, state 8 of 9")
  expect screen_after("acme\rhhh").contains("Halted, state 5 of 9")
  expect screen_after("bolt\rh") == screen_after("bolt\r")
}

test "each transition says what caused it" {
  (steps, sentence) = each([
    (0, "The first quote came with neither side at its limit."),
    (1, "A new quote left the bid at or above the upper band."),
    (3, "A new quote left the ask at or below the lower band."),
    (5, "Trading reopened with neither side at its limit."),
    (6, "A new band left the bid at or above the upper band."),
    (8, "still open when the tape ends, after 14m 45s"),
  ])
  expect screen_after("acme\r" + right.repeat(steps)).contains(sentence)
}

test "when a band and a quote have the same time, the later line is named as the cause" {
  band_last = acme_session([quote(0, 2, 99, 101), quote(9, 3, 100, 101), band(9, 4, 90, 100)])
  expect screen_after("\r{right}", band_last)
    .contains("A new band left the bid at or above the upper band.")

  quote_last = acme_session([quote(0, 2, 99, 101), band(9, 3, 90, 100), quote(9, 4, 100, 101)])
  expect screen_after("\r{right}", quote_last)
    .contains("A new quote left the bid at or above the upper band.")
}

test "when a band causes a transition, the panel has the quote that was standing" {
  session = acme_session([quote(0, 2, 99, 101), quote(4, 3, 100, 101), band(9, 4, 90, 100)])
  expect screen_after("\r{right}", session).contains("""
    │ Start  09:30:09.000000000 (34209000000000 ns)                                │
    │ End    09:30:24.000000000, after 15s                                         │
    │ Quote  09:30:04.000000000  bid 100.00, ask 101.00  (line 3)                  │
    │ Band   09:30:09.000000000  90.00 to 100.00  (line 4)                         │
    """)
}

test "a halt whose limit state a band began isn't blamed on the quote that was standing" {
  session = acme_session([quote(0, 2, 100, 101), band(900, 3, 90, 100)])
  expect screen_after("\rh", session)
    .contains("The limit state that this band began was unresolved for 15 seconds.")
}

table Gap | seconds: Int {
  tie     | 0
  short   | 7
  long    | 320
}

type Level = Int where 1 <= it <= 3

test "every state's panel names the kind of record that began it" (
  steps: List<(Gap, Bool, Level)>,
) {
  var now = 0, records = List<Record>()
  for (gap, is_band, level) in steps.first_items(8) {
    now += gap.seconds
    (low, high) = (Price.units(level * 10_000), Price.units((level + 1) * 10_000))
    line = records.size + 2
    records.push(if is_band { band(now, line, low, high) } else { quote(now, line, low, high) })
  }

  // Watch which record each state appears with. A halt has the cause of the state before it.
  var replayed = Timeline.new(), causes = List<Record>()
  for record in records {
    replayed.apply(record)
    for state in replayed.states[causes.size..] {
      causes.push(if state.phase is :halted { causes[causes.size - 1] } else { record })
    }
  }

  session = acme_session(records)
  for index, _ in session.reviews[0].timeline.states {
    text = screen_after("\r" + right.repeat(index), session)
    is_band = causes[min(index, causes.size - 1)] is :band(_)
    expect ["new band", "this band"].any(words => text.contains(words)) == is_band
    expect ["first quote", "new quote", "this quote", "reopened"].any(words => text.contains(words))
      != is_band
  }
}

test "the panel adds the date on a tape that counts from 1970" {
  start = 1_799_279_990_000_000_000
  text = screen_after("\r", session_from([stuck_at_limit("A", start)], start + minute))
  expect text.contains("Start  2027-01-06 23:59:50.000000000 UTC (1799279990000000000 ns)")
  expect text.contains("End    2027-01-07 00:00:05.000000000 UTC, after 15s")
}

// The text inside the panel, with one space between words, however it's laid out in rows.
fn panel_after(keys: Str, session: Session) -> Text {
  inside = screen_after(keys, session).lines().filter(line => line.starts_with("│"))
  inside.join(" ").replace("│", " ").words().list().join(" ")
}

// The fixtures count seconds from 09:30 on 1970-01-01. This is the midnight that begins 2027-01-07.
const midnight = 1_799_280_000 - 34_200

test "the panel dates a quote and a band that are from the day before their state" {
  session = acme_session(
    [band(midnight - 20, 2, 95, 105), quote(midnight - 10, 3, 105, 106)],
    end: midnight + 60,
  )

  text = panel_after("\rh", session)
  expect text.contains("Quote 2027-01-06 23:59:50.000000000 UTC bid 105.00, ask 106.00 (line 3)")
  expect text.contains("Band 2027-01-06 23:59:40.000000000 UTC 95.00 to 105.00 (line 2)")
}

test "the panel has the whole end of a halt that runs past midnight" {
  session = acme_session([], [halt("ACME", midnight - 15, midnight + 300, "LULD")], midnight)
  expect panel_after("\rc", session)
    .contains("2027-01-06 23:59:45.000000000 UTC to 2027-01-07 00:05:00.000000000 UTC")
}

// Whether the text has this time between these words. It may leave out the date of `start`.
fn has_time(text: Str, before: Str, at: Int, after: Str, start: Int) -> Bool {
  day = 86_400 * second
  text.contains("{before} {instant(at)}{after}")
    or (at / day == start / day and text.contains("{before} {clock(at)}{after}"))
}

type Wait = Int where 0 <= it <= 100_000

test "the panels have every time, price and line in full" (
  waits: [Wait; 3],
  units: u32,
  line: u32,
) {
  first = midnight - each(1, 40_000)
  upper = Price.units(Int(units) * each(1, 1_000_000_001) + 2)
  (quoted, reopened) = (first + waits[0], first + waits[0] + waits[1] + 315)
  session = acme_session(
    [
      band(first, line, 0.0001, upper),
      quote(quoted, Int(line) + 1, upper, upper),
      quote(reopened, Int(line) + 2, none, upper),
    ],
    [halt("ACME", quoted + 15, reopened + waits[2], "LULD")],
    reopened,
  )

  review = session.reviews[0]
  for index, state in review.timeline.states {
    text = panel_after("\r" + right.repeat(index), session)
    (cause, start) = (state.cause.quote, state.start)
    limits = state.cause.band else panic("the band comes first")
    expect text.contains("Start {instant(start)} ({start} ns)")
    expect review.timeline.end_of(index) is not some(end) or has_time(text, "End", end, ",", start)
    quote_rest = " bid {price(cause.bid)}, ask {price(cause.ask)} (line {cause.line})"
    expect has_time(text, "Quote", cause.time, quote_rest, start)
    expect has_time(text, "Band", limits.time, " 0.0001 to {price(upper)} (line {line})", start)
  }

  some([:both(ours, theirs)]) = review.comparison else panic("the halts pair")
  text = panel_after("\rc", session)
  for (title, start, end) in [
    ("Rebuilt", ours.start, ours.end),
    ("Published", theirs.start, theirs.end),
  ] {
    expect end is some(at) and has_time(text, "{title} {instant(start)} to", at, " ", start)
  }
}

test "an instrument may have no band, or no quotes" {
  expect screen_after("bolt\r").contains("Band   none yet")
  expect screen_after("nes\r{right}h").contains("The tape has no quotes for this instrument.")
}

test "Esc goes back to the list as it was, and / to a new search" {
  expect screen_after("a{down}\r{escape}") == screen_after("a{down}")
  expect screen_after("a{down}\r{escape}\r") == screen_after("acme\r")
  expect screen_after("a{down}\r/") == screen_after("")
}

test "c compares the rebuilt halts with the published ones" {
  text = screen_after("acme\rc{right}{right}{right}")
  expect text.contains("3 limit states, 2 halts  1 discrepancy")
  expect text.contains("""
    Verdict          Rebuilt start      Published start    Published reason
    Matches          09:40:15.000000000 09:40:15.000000000 LULD
    Other kind       -                  09:55:00.000000000 T1
    Start differs    10:10:15.000000000 10:10:17.000000000 LULD
    """)
  expect text.contains("""
    ╭ Start differs, halt 3 of 3 ──────────────────────────────────────────────────╮
    │ The halts overlap, but they start at different times.                        │
    │ Rebuilt    10:10:15.000000000 to 10:15:15.000000000                          │
    │ Published  10:10:17.000000000 to 10:15:15.000000000                          │
    │ Start      published 2s later than rebuilt                                   │
    │ End        the same                                                          │
    """)
}

// ACME halts at 15, 615, 1215, 1815 and 3015 seconds, and the last is open when the tape ends.
fn session_with_every_verdict(last_end: Int? = 3601) -> Session {
  var records: List<Record> = [band(0, 2, 95, 105)]
  for at in [0, 600, 1200, 1800] {
    records.extend([
      quote(at, records.size + 2, 105, 106),
      quote(at + 315, records.size + 3, 99, 101),
    ])
  }

  records.push(quote(3000, records.size + 2, 105, 106))
  acme_session(records, [
    halt("ACME", 15, 315, "LULD"),
    halt("ACME", 614, 915, "LULD"),
    halt("ACME", 1215, 1518, "LULD"),
    halt("ACME", 2400, 2700, "LULD"),
    halt("ACME", 2800, none, "T1"),
    halt("ACME", 3015, last_end, "LULD"),
    halt("ACME", 3601, none, "LULD"),
  ])
}

test "each verdict has its own name, and only discrepancies are red and counted" {
  session = session_with_every_verdict()
  var app = App.new(session), terminal = ui.Session.new((80, 24))
  terminal.send_keys("\rc")
  frame = render(edit terminal, edit app, session)
  expect frame.text().contains("5 limit states, 5 halts  4 discrepancies")
  expect frame.text().contains("""
    Matches          09:30:15.000000000 09:30:15.000000000 LULD
    Start differs    09:40:15.000000000 09:40:14.000000000 LULD
    End differs      09:50:15.000000000 09:50:15.000000000 LULD
    Not published    10:00:15.000000000 -                  -
    Not rebuilt      -                  10:10:00.000000000 LULD
    Other kind       -                  10:16:40.000000000 T1
    Matches so far   10:20:15.000000000 10:20:15.000000000 LULD
    After the tape   -                  10:30:01.000000000 LULD
    """)
  red = frame.runs().filter_map(runs => runs.first()).filter(run => run.style.color is :red)
  expect red.map(run => run.text.first_bytes(13).trim())
    == ["Start differs", "End differs", "Not published", "Not rebuilt"]
}

test "the panel has both ends of a halt, and how they differ" {
  session = session_with_every_verdict()
  expect screen_after("\rc{right.repeat(2)}", session).contains("""
    │ The starts agree, but the ends don't.                                        │
    │ Rebuilt    09:50:15.000000000 to 09:55:15.000000000                          │
    │ Published  09:50:15.000000000 to 09:55:18.000000000                          │
    │ Start      the same                                                          │
    │ End        published 3s later than rebuilt                                   │
    """)
  expect screen_after("\rc{right.repeat(5)}", session).contains("""
    │ Rebuilt    -                                                                 │
    │ Published  10:16:40.000000000, with no end                                   │
    """)
}

test "a published end at the tape's last instant is one that the tape should have shown" {
  expect screen_after("\rc{right.repeat(6)}", session_with_every_verdict(3600))
    .contains("End differs, halt 7 of 8")
}

test "Enter goes to the state that began with a published halt, or the first if none had begun" {
  session = acme_session(
    [band(10, 2, 95, 105), quote(10, 3, 99, 101), quote(20, 4, 105, 106), quote(21, 5, 99, 101)],
    [halt("ACME", 1, 2, "T1"), halt("ACME", 20, 30, "T1")],
  )
  expect screen_after("\r{end_key}c\r", session).contains("Normal, state 1 of 3")
  expect screen_after("\rc{down}\r", session).contains("Limit up, state 2 of 3")
}

test "the comparison opens at the selected halt, and c goes back" {
  expect screen_after("acme\rhhc").contains("halt 3 of 3")
  expect screen_after("acme\rhhc{left}c") == screen_after("acme\rhh")
}

test "Enter goes to a halt's state, or to what the tape showed when it was published" {
  expect screen_after("acme\rc\r").contains("Halted, state 5 of 9")
  expect screen_after("acme\rc{down}\r").contains("Normal, state 6 of 9")
}

test "the comparison says why it's empty" {
  expect screen_after("bolt\rc\r").contains("No halts were rebuilt or published")
  expect screen_after("acme\rc", small_session(false)).contains("No published halts were given.")
}

type Symbol = acme | bolt | nes | a

test "what was reviewed before doesn't change a timeline" (earlier: List<Symbol>, last: Symbol) {
  keys = earlier.first_items(5).map(symbol => "{symbol}\rh{right}c/").join("")
  expect screen_after("{keys}{last}\r") == screen_after("{last}\r")
}

test "no keys or clicks cause a panic, at any size" (
  choices: List<u8>,
  columns: u8,
  rows: u8,
  has_published: Bool,
) {
  session = small_session(has_published)
  var app = App.new(session), terminal = ui.Session.new((columns, rows / 4))
  _ = render(edit terminal, edit app, session)
  for choice in choices.first_items(40) {
    events = terminal.active_events()
    terminal.send_event(events[choice % events.size])
    _ = render(edit terminal, edit app, session)
  }
}

test "the strip marks the selected state or halt" {
  expect screen_after("acme\rh").contains(" 09:30:00 {" ".repeat(11)}^")
  expect screen_after("acme\rc{down}").contains(" 09:30:00 {" ".repeat(29)}^")
}

test "Tab or Esc leaves the session page for the list as it was" {
  expect screen_after("a{down}\t{each("\t", escape)}") == screen_after("a{down}")
  expect screen_after("zzz\t\t") == screen_after("zzz")
  expect screen_after("bo\t\tl") == screen_after("bol")
  expect screen_after("\ta{right}\t\t") == screen_after("\t")
}

test "the arrows step through the session page, and stop at the ends" {
  session = session_with_every_verdict()
  expect screen_after("\t{left}", session).contains("Start differs, halt 1 of 4")
  expect screen_after("\t{down}{right}{right}{left}", session)
    .contains("Not published, halt 3 of 4")
  expect screen_after("\t{end_key}{right}", session).contains("Not rebuilt, halt 4 of 4")
}

test "if a hides the selected row, the next discrepancy is selected, or else the last" {
  session = session_with_every_verdict()
  expect screen_after("\ta{left}a", session).contains("Start differs, halt 1 of 4")
  expect screen_after("\ta{right}a", session).contains("End differs, halt 2 of 4")
  expect screen_after("\ta{end_key}a", session).contains("Not rebuilt, halt 4 of 4")
}

test "Esc returns to the session page from what was opened there, and / starts afresh" {
  expect screen_after("\ta{left}\r{each("", right, "c", "\r")}{escape}")
    == screen_after("\ta{left}")
  expect screen_after("bo\t\r/") == screen_after("")
  expect screen_after("\t\r/\r{escape}") == screen_after("")
}

test "the session page says why it's empty" {
  expect screen_after("\t{each("", "a", "\r")}", small_session(false))
    .contains("No published halts were given.")
  expect screen_after("\t\r", acme_session([], [])).contains("There are no discrepancies.")
  expect screen_after("\ta", acme_session([], [])).contains("No halts were rebuilt or published.")
}

test "the selected row stays in sight in a long session" {
  // Every tenth halt is a discrepancy.
  published =
    List.filled_by(600, n => halt("ACME", n, n + 1, if n % 10 == 0 { "LULD" } else { "T1" }))
  session = acme_session([], published)
  var app = App.new(session), terminal = ui.Session.new((80, 24))
  for keys in ["\t{end_key}", "a", "\r", escape, "a"] {
    terminal.send_keys(keys, uses_alt: false)
    expect ui.highlighted_text(render(edit terminal, edit app, session)).contains("09:39:50")
  }
}
