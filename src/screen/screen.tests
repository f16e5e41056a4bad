import extra/tui { Frame }
import ./fixtures { acme_session, band, quote, small_session }

const left = "\x1b[D"
const right = "\x1b[C"
const down = "\x1b[B"
const end_key = "\x1b[F"
const escape = "\x1b"

fn render(edit terminal: ui.Session, edit app: App, session: Session) -> Frame {
  terminal.render((edit provider) => with ui.View = edit provider { app.show(session) })
}

fn screen_after(keys: Str, session: Session = small_session()) -> Text {
  var app = App.new(session), terminal = ui.Session.new((80, 24))
  terminal.send_keys(keys, uses_alt: false)
  render(edit terminal, edit app, session).text()
}

test "the timeline has each state's start, end and quote" {
  text = screen_after("acme\rh")
  expect text.contains("""
    State      Start              End                  Lasted Cause: bid / ask
    Normal     09:30:00.000000000 09:35:00.000000000    5m 0s 99.99 / 100.01
    Limit up   09:35:00.000000000 09:35:04.000000000       4s 105.00 / 105.02
    Normal     09:35:04.000000000 09:40:00.000000000   4m 56s 104.50 / 104.60
    Limit down 09:40:00.000000000 09:40:15.000000000      15s none / 95.00
    Halted     09:40:15.000000000 09:45:20.000000000    5m 5s none / 95.00
    Normal     09:45:20.000000000 10:10:00.000000000  24m 40s 96.00 / 96.125
    Limit up   10:10:00.000000000 10:10:15.000000000      15s 96.00 / 96.125
    Halted     10:10:15.000000000 10:15:15.000000000    5m 0s 96.00 / 96.125
    Normal     10:15:15.000000000 open at tape's end 14m 45s+ 90.00 / 91.00
    """)
  expect text.contains("""
    ╭ Halted, state 5 of 9 ────────────────────────────────────────────────────────╮
    │ The limit state that this quote began was unresolved for 15 seconds.         │
    │ Start  09:40:15.000000000 (34815000000000 ns)                                │
    │ End    09:45:20.000000000, after 5m 5s                                       │
    │ Quote  09:40:00.000000000  bid none, ask 95.00  (line 9)                     │
    │ Band   09:30:00.000000000  95.00 to 105.00  (line 5)                         │
    """)
}

test "the arrows step between transitions, and stop at the ends" {
  expect screen_after("acme\r{left}").contains("Normal, state 1 of 9")
  expect screen_after("acme\r{right}").contains("Limit up, state 2 of 9")
  expect screen_after("acme\r{down}{right}{right}{left}").contains("Normal, state 3 of 9")
  expect screen_after("acme\r{end_key}{right}").contains("Normal, state 9 of 9")
}

test "h goes round the halts" {
  expect screen_after("acme\rhh").contains("Halted, state 8 of 9")
  expect screen_after("acme\rhhh").contains("Halted, state 5 of 9")
  expect screen_after("bolt\rh") == screen_after("bolt\r")
}

test "each transition says what caused it" {
  (steps, sentence) = each([
    (0, "The first quote came with neither side at its limit."),
    (1, "A new quote left the bid at or above the upper band."),
    (3, "A new quote left the ask at or below the lower band."),
    (5, "Trading reopened with neither side at its limit."),
    (6, "A new band left the bid at or above the upper band."),
    (8, "still open when the tape ends, after 14m 45s"),
  ])
  expect screen_after("acme\r" + right.repeat(steps)).contains(sentence)
}

test "when a band and a quote have the same time, the later line is named as the cause" {
  band_last = acme_session([quote(0, 2, 99, 101), quote(9, 3, 100, 101), band(9, 4, 90, 100)])
  expect screen_after("\r{right}", band_last)
    .contains("A new band left the bid at or above the upper band.")

  quote_last = acme_session([quote(0, 2, 99, 101), band(9, 3, 90, 100), quote(9, 4, 100, 101)])
  expect screen_after("\r{right}", quote_last)
    .contains("A new quote left the bid at or above the upper band.")
}

test "when a band causes a transition, the panel has the quote that was standing" {
  session = acme_session([quote(0, 2, 99, 101), quote(4, 3, 100, 101), band(9, 4, 90, 100)])
  expect screen_after("\r{right}", session).contains("""
    │ Start  09:30:09.000000000 (34209000000000 ns)                                │
    │ End    09:30:24.000000000, after 15s                                         │
    │ Quote  09:30:04.000000000  bid 100.00, ask 101.00  (line 3)                  │
    │ Band   09:30:09.000000000  90.00 to 100.00  (line 4)                         │
    """)
}

test "an instrument may have no band, or no quotes" {
  expect screen_after("bolt\r").contains("Band   none yet")
  expect screen_after("nes\r{right}h").contains("The tape has no quotes for this instrument.")
}

test "Esc goes back to the list as it was, and / to a new search" {
  expect screen_after("a{down}\r{escape}") == screen_after("a{down}")
  expect screen_after("a{down}\r{escape}\r") == screen_after("acme\r")
  expect screen_after("a{down}\r/") == screen_after("")
}

test "c compares the rebuilt halts with the published ones" {
  text = screen_after("acme\rc{right}{right}{right}")
  expect text.contains("3 limit states, 2 halts  1 discrepancy")
  expect text.contains("""
    Verdict          Rebuilt start      Published start    Published reason
    Matches          09:40:15.000000000 09:40:15.000000000 LULD
    Other kind       -                  09:55:00.000000000 T1
    Start differs    10:10:15.000000000 10:10:17.000000000 LULD
    """)
  expect text.contains("""
    ╭ Start differs, halt 3 of 3 ──────────────────────────────────────────────────╮
    │ The halts overlap, but they start at different times.                        │
    │ Rebuilt    10:10:15.000000000 to 10:15:15.000000000                          │
    │ Published  10:10:17.000000000 to 10:15:15.000000000                          │
    │ Start      published 2s later than rebuilt                                   │
    │ End        the same                                                          │
    """)
}

test "the comparison opens at the selected halt, and c goes back" {
  expect screen_after("acme\rhhc").contains("halt 3 of 3")
  expect screen_after("acme\rhhc{left}c") == screen_after("acme\rhh")
}

test "Enter goes to a halt's state, or to what the tape showed when it was published" {
  expect screen_after("acme\rc\r").contains("Halted, state 5 of 9")
  expect screen_after("acme\rc{down}\r").contains("Normal, state 6 of 9")
}

test "the comparison says why it's empty" {
  expect screen_after("bolt\rc\r").contains("No halts were rebuilt or published")
  expect screen_after("acme\rc", small_session(false)).contains("No published halts were given.")
}

type Symbol = acme | bolt | nes | a

test "what was reviewed before doesn't change a timeline" (earlier: List<Symbol>, last: Symbol) {
  keys = earlier.first_items(5).map(symbol => "{symbol}\rh{right}c/").join("")
  expect screen_after("{keys}{last}\r") == screen_after("{last}\r")
}

test "no keys or clicks cause a panic, at any size" (
  choices: List<u8>,
  columns: u8,
  rows: u8,
  has_published: Bool,
) {
  session = small_session(has_published)
  var app = App.new(session), terminal = ui.Session.new((columns, rows / 4))
  _ = render(edit terminal, edit app, session)
  for choice in choices.first_items(40) {
    events = terminal.active_events()
    terminal.send_event(events[choice % events.size])
    _ = render(edit terminal, edit app, session)
  }
}

test "the strip marks the selected state or halt" {
  expect screen_after("acme\rh").contains(" 09:30:00 {" ".repeat(11)}^")
  expect screen_after("acme\rc{down}").contains(" 09:30:00 {" ".repeat(29)}^")
}
