// Reads and writes times, in whole seconds.

// Every repeat is simulated, so these keep a run's time and memory in bounds.
pub const max_hours = 10_000
pub const max_span_hours = 100

// Any time that a scenario gives. A Span is how long something takes or lasts.
pub type Seconds = Int where 0 <= it <= max_hours * 3600
pub type Span = Int where 0 <= it <= max_span_hours * 3600

const units: List<(u8, Int)> = [('h', 3600), ('m', 60), ('s', 1)]

// Reads a time such as 45s, 10m or 1h2m3s.
pub fn parse(text: Str) -> Seconds? {
  if text.is_empty() { return none }
  var rest = text.bytes, total = 0
  for (letter, size) in units {
    (digits, some(after)) = rest.cut(letter) else continue
    count = try Seconds.of(try digits.parse_digits(10))
    total += count * size
    rest = after
  }

  if rest.is_empty() { Seconds.of(total) } else { none }
}

// Writes a time as 1:02:03. A deadline that was missed before it was set can be negative.
pub fn clock(time: Int) -> Text {
  sign = if time < 0 { "-" } else { "" }
  seconds = time.abs()
  "{sign}{seconds / 3600}:{(seconds / 60 % 60).zero_pad(2)}:{(seconds % 60).zero_pad(2)}"
}
