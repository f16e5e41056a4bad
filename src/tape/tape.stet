// Reads a tape a line at a time. README.md describes the format.
pub module

import market { Band, Instrument, Nanos, Price, Quote, Record, TapeEnd }
import market/clocks { clashes_with_tape, fits_a_clock, is_same_clock }
import ./rows { Problem, Row, Rows, parse_symbol, parse_time }

// A record's `instrument` counts from 0, in the order that the tape declares them.
pub type Entry = instrument(Instrument) | record(instrument: Size, Record)

// The terms below are for the claims. They say what a row means, apart from the code that reads it.

pub spec fn instrument_in(row: Row) -> Instrument? {
  ["instrument", symbol, name] = row.cells else return none
  Instrument { symbol, name }
}

// The row's record, if it has one for this symbol.
pub spec fn record_in(row: Row, symbol: Text) -> Record? {
  [kind, time_cell, named, first, second] = row.cells else return none
  if named != symbol { return none }
  time = try time_cell.parse_digits(10)
  (low, high) = (Price.read(first), Price.read(second))
  if kind == "quote" {
    return :quote(Quote { time, line: row.line, bid: low, ask: high })
  }

  if kind == "band" {
    :band(Band { time, line: row.line, lower: try low, upper: try high })
  } else {
    none
  }
}

// The time that a band, a quote or the end line shows the tape to have reached.
pub spec fn time_in(row: Row) -> Int? {
  ["band" | "quote" | "end", time, ..] = row.cells else return none
  time.parse_digits(10)
}

// Whether this has the latest time in any of the rows, and says truly if one is an end line.
pub spec fn ends_at(rows: [Row], end: TapeEnd) -> Bool {
  (end is :end_line(_)) == (any row in rows { row.cells is ["end", _] }) and match end {
    :end_line(latest) | :latest_record(latest) => (every row in rows {
      time_in(row) is not some(time) or time <= latest
    }) and any row in rows { time_in(row) == latest }
    :no_time => every row in rows { time_in(row) is none }
  }
}

pub spec fn times_fit_a_clock(rows: [Row]) -> Bool {
  every row in rows { time_in(row) is not some(time) or fits_a_clock(time) }
}

// Whether every time in these rows counts the same way as the tape's end.
pub spec fn is_on_one_clock(rows: [Row], end: TapeEnd) -> Bool {
  every row in rows {
    time_in(row) is not some(time) or is_same_clock(time, end.time())
  }
}

// Whether the entry is all that the row has to replay, given the symbols that were declared.
pub spec fn is_entry_of(entry: Entry?, row: Row, symbols: [Text]) -> Bool {
  match entry {
    some(:instrument(instrument)) =>
      instrument_in(row) == instrument and not symbols.has(instrument.symbol)
    some(:record(position, record)) =>
      symbols.get(position) is some(symbol) and record_in(row, symbol) == record
    none => row.cells is ["end", _]
  }
}

// `accepted` has each row that was read and not refused.
pub type Reader {
  rows: Rows,
  progress: Progress,
  pub readonly accepted: ProofOnly<List<Row>> = proof_only([]),
}
  claim ends_at(@accepted, @progress.end)
  claim times_fit_a_clock(@accepted)
  claim is_on_one_clock(@accepted, @progress.end)

// What the lines so far have settled. `latest` has the last time for each instrument.
type Progress {
  positions: Map<Text, Size> = Map(),
  latest: List<Nanos> = [],
  end: TapeEnd = :no_time,
}
  claim @positions.size == @latest.size
  claim every position, entry in @positions.entry_list() { entry.value == position }
  claim every time in @latest { time <= @end.time() }

pub fn Reader.new() -> Reader { Reader { rows: Rows.new(), progress: Progress {} } }

// The symbols that were declared so far, in order.
pub spec fn Reader.symbols(self) -> [Text] { @progress.positions.keys() }

// The time of each instrument's last record, or 0 if it has none.
pub spec fn Reader.latest(self) -> [Nanos] { @progress.latest }

// Whether the entry keeps its instrument's records in time order, and takes `before` to `after`.
pub spec fn keeps_order(entry: Entry?, before: [Nanos], after: [Nanos]) -> Bool {
  match entry {
    some(:instrument(_)) => after == before + [0]
    some(:record(position, record)) => position < before.size
      and before[position] <= record.time()
      and after == before.with_item_at(position, record.time())
    none => after == before
  }
}

// Returns none for a line that has nothing to replay.
pub fn Reader.add_line(edit self, bytes: [u8]) -> Entry? fails rows.Damage {
  // Every row that the CSV library finds is accepted or refused, so none is skipped.
  claim if succeeds {
    any Rows.add_line(_, given) returned _ { given == bytes }
  }

  claim if succeeds and Rows.add_line returned true {
    @accepted == old @accepted + [Row { line: @rows.line, cells: @rows.cells() }]
  }

  claim if @accepted == old @accepted {
    fails or result is none
  } else {
    succeeds
      and @accepted.last() is some(row)
      and @accepted == old @accepted + [row]
      and is_entry_of(result, row, (old self).symbols())
  }

  claim @symbols()
    == (old self).symbols()
      + if succeeds and result is some(:instrument(added)) { [added.symbol] } else { [] }

  claim keeps_order(if succeeds { result } else { none }, (old self).latest(), @latest())

  if not @rows.add_line(bytes) { return none }
  entry = @progress.add_row(@rows.cells(), @rows.line) catch problem { fail @rows.damage(problem) }
  @accepted = proof_only(@accepted + [Row { line: @rows.line, cells: @rows.cells() }])
  entry
}

pub fn Reader.end(self) -> TapeEnd { @progress.end }

fn Progress.add_row(edit self, cells: [Text], line: Size) -> Entry? {
  claim if succeeds {
    is_entry_of(result, Row { line, cells }, (old @positions).keys())
  }

  claim if succeeds and time_in(Row { line, cells }) is some(time) {
    fits_a_clock(time)
      and @end is not :no_time
      and @end.time() == max((old @end).time(), time)
      and (old @end is :no_time or is_same_clock(time, (old @end).time()))
  } else {
    @end == old @end
  }

  claim (@end is :end_line(_)) == (old @end is :end_line(_) or (succeeds and cells is ["end", _]))
  claim @positions.keys()
    == (old @positions).keys()
      + if succeeds and result is some(:instrument(added)) { [added.symbol] } else { [] }

  claim keeps_order(if succeeds { result } else { none }, old @latest, @latest)

  if @end is :end_line(_) { fail Problem.after_end }
  match cells {
    ["quote", time, symbol, bid, ask] => {
      quote = Quote { time: parse_time(time), line, bid: parse_side(bid), ask: parse_side(ask) }
      @add_record(symbol, :quote(quote))
    }
    ["band", time, symbol, lower, upper] => {
      band = Band {
        time: parse_time(time),
        line,
        lower: parse_price(lower),
        upper: parse_price(upper),
      }

      if band.lower >= band.upper { fail Problem.empty_band }
      @add_record(symbol, :band(band))
    }
    ["instrument", symbol, name] =>
      @add_instrument(Instrument { symbol: parse_symbol(symbol), name })
    ["end", time] => {
      @stop_at(parse_time(time))
      none
    }
    ["quote", ..] => fail Problem.bad_quote
    ["band", ..] => fail Problem.bad_band
    ["instrument", ..] => fail Problem.bad_instrument
    ["end", ..] => fail Problem.bad_end
    else => fail Problem.unknown_kind
  }
}

fn Progress.add_instrument(edit self, take instrument: Instrument) -> Entry {
  if instrument.symbol.get(0) == rows.comment_mark { fail Problem.comment_symbol }
  if @positions.has(instrument.symbol) { fail Problem.repeated_symbol }
  @positions[instrument.symbol] = @latest.size
  @latest.push(0)
  :instrument(instrument)
}

fn Progress.add_record(edit self, symbol: Str, record: Record) -> Entry {
  position = @positions.get(symbol) else fail Problem.unknown_symbol
  if clashes_with_tape(record.time(), @end) { fail Problem.mixed_clocks }
  if record.time() < @latest[position] { fail Problem.out_of_order }
  @latest[position] = record.time()
  @end = :latest_record(max(@end.time(), record.time()))
  :record(position, record)
}

fn Progress.stop_at(edit self, time: Nanos) {
  if clashes_with_tape(time, @end) { fail Problem.mixed_clocks }
  if time < @end.time() { fail Problem.early_end }
  @end = :end_line(time)
}

fn parse_price(cell: Str) -> Price {
  price = Price.read(cell) else fail Problem.bad_price
  if price < 0 { fail Problem.bad_price }
  price
}

// Some feeds write 0 for a missing side. Taken as a price, an ask of 0 would be limit down.
fn parse_side(cell: Str) -> Price? {
  if cell.is_empty() { return none }
  price = parse_price(cell)
  if price == 0 { fail Problem.zero_price }
  price
}
