// Refuses an event that contradicts an earlier row with the same date.
import ./event { Event }
import ./fraction { Fraction }
import ./row { Row }

// `direction` is -1 if the split lowers the number of shares, 1 if it raises it, and otherwise 0.
type Split { line: Int, direction: Int }

// What one date's rows have done so far, by identifier.
pub type EventDay {
  splits: Map<Text, List<Split>>,
  retired: Map<Text, Int>,  // the line that retired it, unless a later one brought it back into use

  // The identifiers that its shares have been renamed from, each with the line where they left it.
  former_names: Map<Text, Map<Text, Int>>,
}

pub fn EventDay.new() -> EventDay {
  EventDay { splits: Map(), retired: Map(), former_names: Map() }
}

// Takes the date's events in the file's order, each with the row that it was read from.
pub fn EventDay.add(edit self, event: Event, row: Row) {
  if @retired.get(event.security) is some(line) {
    fail row.problem("{event.security} was already retired on this date, by line {line}")
  }

  if event.retires_identifier() {
    @retired[event.security] = row.line
    @follow_shares(event, row)
  }

  exchange = event.exchange else return
  _ = @retired.swap_remove(exchange.security)
  if event.kind == :split { @add_split(event.security, exchange.ratio, row) }
}

// A reverse split and a forward one make a pair, which companies use to cash out small holders.
fn EventDay.add_split(edit self, security: Str, ratio: Fraction, row: Row) {
  direction = ratio.minus(Fraction.from_int(1)).sign()
  edit splits = @splits.get_or_insert(security, [])
  if splits.first_where(split => split.direction * direction != -1) is some(earlier) {
    fail row.problem(
      "{security} was already split on this date, by line {earlier.line}. "
        + "One split has to lower the number of shares, and the other raise it"
    )
  }

  splits.push(Split { line: row.line, direction })
}

// Carries the shares' former names to their new identifier. A merger ends that trail, since a buyer
// may take its target's name.
fn EventDay.follow_shares(edit self, event: Event, row: Row) {
  var names = @former_names.swap_remove(event.security) else Map()
  if event.kind == :merger { return }

  new_name = event.exchange?.security else panic("only a merger can pay just cash")
  if names.get(new_name) is some(line) {
    fail row.problem(
      "this brings shares back to {new_name}, which they left on this date, by line {line}. "
        + "To swap two identifiers, go by way of a spare identifier"
    )
  }

  names[event.security] = row.line

  // Copying only the smaller map keeps a long chain of renamings quick.
  edit pooled = @former_names.get_or_insert(new_name, Map())
  if pooled.size < names.size { swap(edit pooled, edit names) }
  for name, line in names { pooled[name] = line }
}
