import market { PublishedHalt }
import rules/listings { Listing, session_from }
import ./fixtures { small_session }

// Returns the screen after these keys, and the symbol that they picked.
fn after_typing(keys: Str, session: Session = small_session()) -> (Text, Text?) {
  var picker = Picker.new(session), terminal = ui.Session.new((70, 10)), picked: Text? = none
  terminal.send_keys(keys)
  frame = terminal.render((edit provider) => with ui.View = edit provider {
    if picker.show(session) is some(position) {
      picked = session.reviews[position].instrument.symbol
    }
  })

  (frame.text(), picked)
}

test "with nothing typed, every instrument is listed with its counts" {
  expect after_typing("").0 == """
    ╭ Find an instrument ────────────────────────────────────────────────╮
    │ > Type part of a symbol or a name                           4 of 4 │
    │ ────────────────────────────────────────────────────────────────── │
    │ Symbol Name                            Limits Halts Discrepancies  │
    │ ACME   Acme Industries                      3     2             1  │
    │ BOLT   Bolt Motors                                                 │
    │ NES    Nestlé                                                      │
    │ A      Agile Technologies Worldwide                                │
    ╰────────────────────────────────────────────────────────────────────╯
    Published halts name 1 symbol that the tape lacks: ZED
    """
}

test "part of a symbol or a name picks an instrument, in any case" {
  expect after_typing(each("bol\r", "MOTOR\r", "motors bolt\r", "bltm\r")).1 == "BOLT"
  expect after_typing(each("nestle\r", "NESTLÉ\r")).1 == "NES"
}

test "a whole symbol comes before a better match" {
  expect after_typing("a\r").1 == "A"
  expect after_typing("a\x1b[B\r").1 == "ACME"
}

test "typing goes back to the best match" {
  expect after_typing("\x1b[B\x1b[Bo\r").1 == after_typing("o\r").1
}

test "Enter does nothing if nothing matches" {
  (text, picked) = after_typing("zzz\r")
  expect text.contains("No instrument matches.") and picked is none
}

test "Esc clears the search" { expect after_typing("zzz\x1b").0.contains("4 of 4") }

test "discrepancies aren't counted without published halts" {
  expect not after_typing("", small_session(false)).0.contains("Discrepancies")
}

// Silent instruments with these symbols, and a published halt for each of the others.
fn session_with(symbols: [Text], others: [Text] = []) -> Session {
  session_from(
    symbols.map(symbol => Listing { symbol, name: "Company" }),
    0,
    others.map(symbol => PublishedHalt { line: 0, symbol, start: 0, end: none, reason: "T1" }),
  )
}

test "each symbol can be picked by typing it, even if another differs only in case" {
  symbols: List<Text> = ["BACp", "BACP", "bacp", "BAC"]
  symbol = each(symbols)
  expect after_typing("{symbol}{each("", " ")}\r", session_with(symbols)).1 == symbol
}

test "a whole symbol comes first in any case, and without its accents" {
  session = session_from([
    Listing { symbol: "OBX" },
    Listing { symbol: "ÖB", name: "Österreichische Bahnen" },
  ])
  expect after_typing(each("öb\r", "ob\r", "OB\r"), session).1 == "ÖB"
}

test "of two symbols that differ by an accent, the one that was typed comes first" {
  session = session_with(each(["OB", "ÖB"], ["ÖB", "OB"]))
  expect after_typing("ob\r", session).1 == "OB" and after_typing("öb\r", session).1 == "ÖB"
}

test "marking the typed letters doesn't change a name" {
  (name, typed) = each(("Cafe\u{301} Morel", "cafe"), ("น้ำมัน", "น"))
  session = session_from([Listing { symbol: "X", name }])
  expect after_typing(typed, session).0.contains(name)
}

test "a long list keeps every match" {
  session = session_with(List.filled_by(500, n => "S{n}"))
  expect after_typing("comp", session).0.contains("500 of 500")
  expect after_typing("s499\r", session).1 == "S499"
}

test "each published symbol that the tape lacks is named, once" {
  expect after_typing("", session_with(["A"], ["Z", "A", "a", "Z"])).0
    .ends_with("Published halts name 2 symbols that the tape lacks: Z, a")
}
