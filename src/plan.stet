// Reads the planned workout, which has lines such as `6 x 400m at 3:45 recovery 90s`.
import ./units { clock, meters }

pub type Amount = Int where 1 <= it <= 1_000_000_000
pub type Length = seconds(Amount) | centimeters(Amount)

// In seconds for each kilometer.
pub type Pace = Int where 1 <= it <= 3600

// A length to run at a target pace, and the recovery that follows it.
pub data Repeat { length: Length, pace: Pace, recovery: Length? = none }

type Count = Int where 1 <= it <= 999

Length is Shown {
  fn text(self) -> Text {
    match self {
      :seconds(seconds) => clock(seconds)
      :centimeters(centimeters) => meters(centimeters)
    }
  }
}

pub table Problem | message: Str {
  bad_shape       | "expected a line such as: 6 x 400m at 3:45 recovery 90s"
  bad_count       | "the number of repeats has to be from 1 to 999"
  bad_length      | "expected a length such as 400m, 1.2km, 1mi, 90s, 3min or 2:30"
  bad_pace        | "expected a pace per kilometer, such as 3:45, of up to 60:00"
  no_repeats      | "the plan has no repeats"
}

pub data BadPlan { line: Size, problem: Problem }

BadPlan is Shown {
  fn text(self) -> Text { "line {@line}: {@problem.message}" }
}

// `scale` is the number of seconds or centimeters in one unit.
table Unit | scale: F64 | is_time: Bool {
  m        | 100.0      | false
  km       | 100_000.0  | false
  mi       | 160_934.4  | false
  s        | 1.0        | true
  min      | 60.0       | true
}

// Reads minutes and seconds, such as 3:45.
fn parse_clock(word: Str) -> Amount? {
  (minute_digits, some(second_digits)) = word.cut(':') else return none
  minutes = try u32.of(try minute_digits.parse_digits(10))
  seconds = try second_digits.parse_digits(10)
  if second_digits.size != 2 or seconds >= 60 { return none }
  Amount.of(Int(minutes) * 60 + Int(seconds))
}

fn parse_length(word: Str) -> Length? {
  if parse_clock(word) is some(seconds) { return :seconds(seconds) }

  for unit in Unit.all {
    digits = word.strip_suffix(unit.name) else continue
    number = digits.to_float() else continue
    amount = try Amount.of(try (number * unit.scale).round().to_int())
    return if unit.is_time { :seconds(amount) } else { :centimeters(amount) }
  }

  none
}

fn parse_repeat(text: Str) -> Repeat {
  words = text.words().list()
  [length_word, "at" | "@", pace_word, ..] = words else fail Problem.bad_shape
  length = parse_length(length_word) else fail Problem.bad_length
  seconds = parse_clock(pace_word.trim_suffix("/km")) else fail Problem.bad_pace
  pace = Pace.of(seconds) else fail Problem.bad_pace
  if words.size == 3 { return Repeat { length, pace } }

  [_, _, _, "recovery", recovery_word] = words else fail Problem.bad_shape
  Repeat { length, pace, recovery: parse_length(recovery_word) else fail Problem.bad_length }
}

fn parse_line(line: Str) -> List<Repeat> {
  (digits, some(rest)) = line.cut('x') else return [parse_repeat(line)]
  number = digits.trim().to_int() else fail Problem.bad_shape
  count = Count.of(number) else fail Problem.bad_count
  List.filled(count, parse_repeat(rest))
}

// Returns every repeat, in the order that it's to be run.
pub fn parse(text: Str) -> List<Repeat> {
  var repeats = List<Repeat>()
  for index, line in text.trim_prefix("\u{feff}").replace("×", "x").lower_ascii().lines() {
    (content, _comment) = line.cut('#')
    if content.is_blank() { continue }
    repeats.append(parse_line(content) catch problem { fail BadPlan { line: index + 1, problem } })
  }

  if repeats.is_empty() { fail BadPlan { line: 1, problem: :no_repeats } }
  repeats
}
