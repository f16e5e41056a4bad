// Reads a tape a line at a time. README.md describes the format.
pub module

import market { Band, Instrument, Nanos, Price, Quote, Record }
import ./rows { Problem, Rows, parse_symbol, parse_time }

// A record's `instrument` counts from 0, in the order that the tape declares them.
pub type Entry = instrument(Instrument) | record(instrument: Size, Record)

pub type Reader { rows: Rows, progress: Progress }

// What the lines so far have settled. `latest` has the last time for each instrument.
type Progress {
  positions: Map<Text, Size> = Map(),
  latest: List<Nanos> = [],
  end: Nanos = 0,
  has_ended: Bool = false,
}

pub fn Reader.new() -> Reader { Reader { rows: Rows.new(), progress: Progress {} } }

// Returns none for a line that has nothing to replay.
pub fn Reader.add_line(edit self, bytes: [u8]) -> Entry? fails rows.Damage {
  if not @rows.add_line(bytes) { return none }
  @progress.add_row(@rows.cells(), @rows.line) catch problem { fail @rows.damage(problem) }
}

// The time on the end line, or else the latest time of any instrument's record.
pub fn Reader.end(self) -> Nanos { @progress.end }

fn Progress.add_row(edit self, cells: [Text], line: Size) -> Entry? {
  if @has_ended { fail Problem.after_end }
  match cells {
    ["quote", time, symbol, bid, ask] => {
      quote = Quote { time: parse_time(time), line, bid: parse_side(bid), ask: parse_side(ask) }
      @add_record(symbol, :quote(quote))
    }
    ["band", time, symbol, lower, upper] => {
      band = Band {
        time: parse_time(time),
        line,
        lower: parse_price(lower),
        upper: parse_price(upper),
      }

      if band.lower >= band.upper { fail Problem.empty_band }
      @add_record(symbol, :band(band))
    }
    ["instrument", symbol, name] =>
      @add_instrument(Instrument { symbol: parse_symbol(symbol), name })
    ["end", time] => {
      @stop_at(parse_time(time))
      none
    }
    ["quote", ..] => fail Problem.bad_quote
    ["band", ..] => fail Problem.bad_band
    ["instrument", ..] => fail Problem.bad_instrument
    ["end", ..] => fail Problem.bad_end
    else => fail Problem.unknown_kind
  }
}

fn Progress.add_instrument(edit self, take instrument: Instrument) -> Entry {
  if @positions.has(instrument.symbol) { fail Problem.repeated_symbol }
  @positions[instrument.symbol] = @latest.size
  @latest.push(0)
  :instrument(instrument)
}

fn Progress.add_record(edit self, symbol: Str, record: Record) -> Entry {
  position = @positions.get(symbol) else fail Problem.unknown_symbol
  if record.time() < @latest[position] { fail Problem.out_of_order }
  @latest[position] = record.time()
  @end = max(@end, record.time())
  :record(position, record)
}

fn Progress.stop_at(edit self, time: Nanos) {
  if time < @end { fail Problem.early_end }
  (@end, @has_ended) = (time, true)
}

fn parse_price(cell: Str) -> Price {
  price = Price.read(cell) else fail Problem.bad_price
  if price < 0 { fail Problem.bad_price }
  price
}

// Some feeds write 0 for a missing side. Taken as a price, an ask of 0 would be limit down.
fn parse_side(cell: Str) -> Price? {
  if cell.is_empty() { return none }
  price = parse_price(cell)
  if price == 0 { fail Problem.zero_price }
  price
}
