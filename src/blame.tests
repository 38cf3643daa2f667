// Judges whom a report blames. Two different weeks can end in the same statements, so this replays
// the program's version in the model, to tell a fair mistake from an account that isn't true at
// all.
import ./account { Account }
import ./fraction { Fraction }
import ./fund_model { Books, Side, Week, parts_per_share }
import ./history { Mark }

fn in_parts(shares: Fraction) -> Int {
  parts = shares.times(Fraction.from_int(parts_per_share))
  if not parts.is_whole() { panic("{shares} is finer than the model's parts") }
  parts.numerator.to_int() else panic("{shares} is too many for the model")
}

fn sides_with(mark: Mark, at_fund: Mark, at_custodian: Mark) -> List<Side> {
  Side.all.filter(side => mark == if side == :fund { at_fund } else { at_custodian })
}

// The week of one family as the program tells it, or none if it found no story.
pub fn as_told(week: Week, account: Account) -> Week? {
  entries = week.entries.filter(entry => account.family.securities.has(entry.name))
  expect entries.map(entry => entry.title()) == account.family.steps.map(step => match step {
    :event(event) => "{event}"
    :trade(trade) => "{trade}"
  })

  story = try account.story
  var told = Week {}
  for name, shares in story.opening.shares { told.opening.add(name, in_parts(shares)) }
  for index in story.start..entries.size {
    var entry = entries[index]
    entry.lacking = sides_with(:missed, story.marks.fund[index], story.marks.custodian[index])
    entry.old_name_kept =
      sides_with(:old_name_kept, story.marks.fund[index], story.marks.custodian[index])
    told.entries.push(entry)
  }

  told
}

// Each event that a side missed, in the report's words.
pub fn missed_events(week: Week) -> List<Text> {
  week.entries.filter(entry => entry.action is :event(_, _)).flat_map(entry => {
    (entry.lacking + entry.old_name_kept).map(side => "the {side.name} missed {entry.title()}")
  })
}

// A side that missed a merger has no shares for the buyer's later split, so it lacks that too.
pub fn knock_on_events(week: Week) -> List<Text> {
  var events = List<Text>()
  for index, entry in week.entries {
    for side in Side.all {
      if entry.action is :event(_, _) and week.books_after(side, index).held(entry.name) == 0 {
        events.push("the {side.name} missed {entry.title()}")
      }
    }
  }

  events
}

// The events that would have taken the shares that a side left under a retired identifier. A split
// counts only after a merger, since the side may have booked it under a name that it kept.
pub fn events_downstream(week: Week) -> List<Text> {
  var events = List<Text>()
  for side in Side.all {
    var names = Set<Text>(), merged = Set<Text>()
    for entry in week.entries {
      :event(change, new_name) = entry.action else continue
      is_downstream = if change is :split(_) {
        merged.has(entry.name)
      } else {
        entry.lacking.has(side) or names.has(entry.name)
      }

      if is_downstream {
        events.push("the {side.name} missed {entry.title()}")
        _ = names.add(new_name)
        if change is :merger(_, _, _) or merged.has(entry.name) { _ = merged.add(new_name) }
      }
    }
  }

  events
}

fn is_same(one: Books, other: Books) -> Bool {
  one.parts == other.parts and one.cents == other.cents
}

// Nobody can be blamed for missing an event that wouldn't have changed their statement.
pub fn without_harmless_misses(week: Week) -> Week {
  for index, entry in week.entries {
    if entry.action is :trade(_, _) { continue }
    for side in entry.lacking {
      var mended = week
      mended.entries[index].lacking.retain(other => other != side)
      if is_same(mended.statement(side), week.statement(side)) {
        return without_harmless_misses(mended)
      }
    }
  }

  week
}

fn with_booked(week: Week, misses: [Text]) -> Week {
  var mended = week
  for edit entry in mended.entries {
    title = entry.title()
    entry.lacking.retain(side => not misses.has("the {side.name} missed {title}"))
    entry.old_name_kept.retain(side => not misses.has("the {side.name} missed {title}"))
  }

  mended
}

// Whether booking just the events that were blamed would put both sides right.
pub fn are_enough(blames: [Text], week: Week) -> Bool {
  (mended, right) = (with_booked(week, blames), with_booked(week, missed_events(week)))
  Side.all.all(side => is_same(mended.statement(side), right.statement(side)))
}

// The listed trades that the custodian has already.
pub fn settled_trades(week: Week) -> List<Text> {
  week.entries
    .filter(entry => entry.action is :trade(_, _) and entry.lacking.is_empty())
    .map(entry => entry.title())
}

// Each missed event is one surprise, and so is each settled trade. All the trades that were due by
// some day may count as one, so the week has to be that of one family.
pub fn surprises(week: Week) -> Int {
  settled = settled_trades(week).size
  batches = week.entries.filter_map(last => {
    day = try last.due_day()
    batch = week.entries.filter(entry => entry.due_day() is some(due) and due <= day)
    if batch.all(entry => entry.lacking.is_empty()) { batch.size } else { none }
  })

  missed_events(week).size + settled - ((batches.max() else 1) - 1)
}
