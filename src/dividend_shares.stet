// Decides which shares a dividend is on, when the fund may have missed an event.
//
// They're worked back through the steps as the fund booked them. A fund that missed a renaming
// still holds the shares under the old name, and may have booked later trades and splits under
// either name. The answers are given likeliest first, and the cash then chooses among them:
// - If stories fit the shares, each says which name the fund used. Among equally simple ones, a
//   sale under the old name is likelier than one that sold out a holding under the new name.
// - If none fits, the fund used the new name if its statement lists it. Otherwise it used the old
//   name if there's a later purchase, probably did if there's a sale, and probably didn't if
//   there's no trade.
import ./books { Books }
import ./dividend { Payout }
import ./event { Event, Exchange }
import ./ex_date { work_back }
import ./explanation { Explanation }
import ./family { Family, Step }
import ./fraction { Fraction }
import ./history { Mark }
import ./position { Position }
import ./story { Story }

// Each step that's replayed counts toward `effort`.
pub fn payouts_in_story(family: Family, story: Story, edit effort: Int) -> List<Payout> {
  if family.payouts.is_empty() { return [] }
  payouts_as_booked(family, blamed_fund_marks(family, story, edit effort))
}

// Reorders only stories that are equally simple.
pub fn put_likeliest_payouts_first(family: Family, edit stories: List<Story>) {
  if family.payouts.is_empty() { return }
  stories.sort_by(story => (story.surprises, sells_out_a_new_name(family, story)))
}

// The one or two answers for a family that no story fits.
pub fn payouts_without_story(family: Family, missed_events: [Explanation]) -> List<List<Payout>> {
  possible_fund_marks(family, missed_events).map(marks => payouts_as_booked(family, marks))
}

// The fund's marks, for just the events that `explain` blames it for. A story may also have it miss
// an event to no effect, and a dividend mustn't rest on what the report doesn't say.
fn blamed_fund_marks(family: Family, story: Story, edit effort: Int) -> List<Mark> {
  var marks = List.filled(family.steps.size, Mark.recorded)
  if story.marks.fund == marks { return marks }

  var fund = Books.new(family.steps[story.start..], story.marks.fund[story.start..], story.opening)
  var corrected = copy story.opening
  for index, step in family.steps[story.start..] {
    mark = fund.marks[index]

    // An event in a security that isn't held changes nothing, so it needs no replay.
    if mark == :missed and not corrected.shares.has(step.security()) {
      fund.marks[index] = :recorded
    } else if mark != :recorded {
      effort += fund.steps.size
      if not fund.record(index).is_empty() { marks[story.start + index] = mark }
    }

    step.apply(edit corrected)
  }

  marks
}

// Whether the fund missed a renaming, and yet began with shares under the new name that have all
// gone. It's likelier that it booked their sale under the old name, which the dividends would show.
fn sells_out_a_new_name(family: Family, story: Story) -> Bool {
  for index, step in family.steps {
    name = step.new_name() else continue
    is_gone = story.opening.shares.has(name) and not family.fund.shares.has(name)
    if is_gone and story.marks.fund[index] == :missed { return true }
  }

  false
}

// The fund missed each renaming outright, or kept the old name for what came later. The likelier is
// first.
fn possible_fund_marks(family: Family, missed_events: [Explanation]) -> List<List<Mark>> {
  causes = Set.of(missed_events.map(explanation => explanation.cause))
  outright = family.steps.map(step => match step {
    :event(event) if causes.has(:missed(:fund, event)) => Mark.missed
    else => Mark.recorded
  })

  var kept = copy outright, listed = Set.of(family.fund.shares.keys()), unlisted = List<Text>()
  for index, step in reverse family.steps {
    new_name = step.new_name() else continue
    if listed.has(new_name) {
      listed.add(step.security())
    } else if outright[index] == :missed {
      kept[index] = :old_name_kept
      unlisted.push(new_name)
    }
  }

  if unlisted.is_empty() { return [outright] }

  // A purchase under a new name would be on the statement. A sale would too, unless it happened to
  // sell out a holding that the fund already had under that name.
  traded = traded_under_own_names(family).only(unlisted)
  if traded.is_empty() { return [outright, kept] }
  if traded.has_short_position() { [kept, outright] } else { [kept] }
}

// What the listed trades would add to the fund's statement, if it booked each under its own name.
fn traded_under_own_names(family: Family) -> Position {
  var traded = Position.empty()
  for index, step in family.steps {
    if not family.shows_as_missed(index, family.fund) { step.apply(edit traded) }
  }

  traded
}

// The family's payouts, if the fund is blamed for the events that `marks` doesn't have as recorded.
fn payouts_as_booked(family: Family, marks: [Mark]) -> List<Payout> {
  dividends = family.payouts.map(payout => payout.dividend)
  shares = work_back(dividends, family.fund, steps_as_booked(family.steps, marks))
  List.filled_by(shares.size, index => Payout {
    ..family.payouts[index],
    worked_back: shares[index],
  })
}

// A fund that kept an old name books the later steps under it.
fn steps_as_booked(steps: [Step], marks: [Mark]) -> List<Step> {
  var booked = copy steps, old_names = Map<Text, Text>()
  for index, edit step in booked {
    security: Text = old_names.get(step.security()) else step.security()
    match edit step {
      :trade(trade) => trade.security = security
      :event(event) => {
        event.security = security
        if edit event.exchange is some(exchange) {
          if marks[index] == :old_name_kept { old_names[exchange.security] = security }
          if old_names.get(exchange.security) is some(name) { exchange.security = name }
        }

        if marks[index] != :recorded { event = left_unchanged(event) }
      }
    }
  }

  booked
}

// What stands in for a missed event. It still shows that the identifier is in use.
fn left_unchanged(event: Event) -> Event {
  exchange = Exchange { security: event.security, ratio: Fraction.from_int(1), fractions: :kept }
  Event { ..event, kind: :split, exchange, cash_per_share: Fraction.zero() }
}
