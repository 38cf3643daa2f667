// Short ways for tests to write their inputs.
import time { Date }
import ./cash { Cash }
import ./fraction { Fraction }
import ./position { Position }

pub fn number(text: Str) -> Fraction { Fraction.read(text) else panic("not a number: {text}") }

pub fn january(day: Int) -> Date { Date.of(2027, 1, day) else panic("not a day: {day}") }

// Reads a position as it's printed, such as "100 A, 33 1/3 B, -5.00 cash".
pub fn holding(text: Str) -> Position {
  var position = Position.empty()
  for part in text.split(',') {
    (count, some(name)) = part.trim().trim_prefix("+").cut_last(' ') else continue
    if name == "cash" {
      position.add_cash(Cash.read(count) else panic("not cash: {count}"))
    } else {
      position.add_shares(name, number(count))
    }
  }

  position
}
