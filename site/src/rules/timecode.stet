// Times as an archivist writes them.
import ./span { Second, Span }

// Writes a time as 1:04:30.
pub fn write(seconds: Int) -> Text {
  "{seconds / 3600}:{(seconds / 60 % 60).zero_pad(2)}:{(seconds % 60).zero_pad(2)}"
}

pub fn write_span(span: Span) -> Text { "{write(span.from)}–{write(span.to)}" }

// A row's timecodes name just one span, so a claim can speak of the seconds that a row shows.
pub proof fn spans_are_written_apart(one: Span, other: Span) {
  claim if write_span(one) == write_span(other) { one == other }

  // Both texts split in the same way.
  splits_at_dash(one)
  splits_at_dash(other)

  // Each side of the dash gives back its own time.
  times_are_written_apart(one.from, other.from)
  times_are_written_apart(one.to, other.to)
}

// 0xe2 is the first of the dash's three bytes.
proof fn splits_at_dash(span: Span) {
  spec parts = write_span(span).parts(0xe2)
  claim parts.size == 2 and parts[0] == write(span.from) and parts[1][2..] == write(span.to)

  prove not write(span.from).bytes.has(0xe2) and not write(span.to).bytes.has(0xe2)
  parts_join(write(span.from), 0xe2, "–".bytes[1..] + write(span.to).bytes)
}

proof fn times_are_written_apart(one: Second, other: Second) {
  claim write(one).parts(':').size == 3
  claim if write(one) == write(other) { one == other }
}

// Reads 1:04:30, or 64:30 without the hours. A bare number is refused, since it could be meant as
// minutes or as seconds.
pub fn read(text: Str) -> Second? {
  parts = text.trim().split(':').list()
  if not (2 <= parts.size <= 3) { return none }

  var seconds: Int = try Second.of(try parts[0].parse_digits(10))
  for part in parts[1..] {
    count = try part.parse_digits(10)
    if part.size != 2 or count > 59 { return none }
    seconds = seconds * 60 + count
  }

  Second.of(seconds)
}

// Writes a length of time as "1 h 4 min 30 s", without the parts that are zero.
pub fn write_length(seconds: Int) -> Text {
  if seconds == 0 { return "0 min" }

  parts = [(seconds / 3600, "h"), (seconds / 60 % 60, "min"), (seconds % 60, "s")]
  parts.filter(((count, _)) => count > 0).map(((count, unit)) => "{count} {unit}").join(" ")
}

pub fn read_between(text: Str, least: Int, most: Int) -> Second? {
  second = try read(text)
  if least <= second <= most { second } else { none }
}

pub fn ask_between(least: Int, most: Int) -> Text {
  "Give a time from {write(least)} to {write(most)}."
}
