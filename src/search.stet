// Searches for the stories that fit a family's shares, simplest first.
import ./candidate { Candidate, Candidates, Surprise }
import ./cash { Cash }
import ./dividend { Payout }
import ./dividend_shares { put_likeliest_payouts_first }
import ./family { Family }
import ./fraction { Fraction }
import ./history { Effort }
import ./limit { Limit }
import ./story { Story, fitting_stories }

pub data Search {
  stories: List<Story>,   // the simplest for each set of amounts, simplest first
  limit_reached: Limit?,  // the last one, if there were several
}

// Whether it used up its effort before it found any story.
pub fn Search.gave_up(self) -> Bool { @limit_reached is some(:effort) and @stories.is_empty() }

// Whether the shares alone leave more than one simplest story.
pub fn Search.is_tied(self) -> Bool {
  simplest = @stories.first() else return false
  simplest.has_rival or @stories.any(story => story.rivals(simplest))
}

// The stories double with each step, so the search has to stop somewhere. This counts the steps
// that are rewound or replayed for one family.
const default_effort = 1_000_000

// The simplest story for the shares may have the wrong cash, so the search goes on for at least
// this many more surprises, and then for as long as it's cheap.
const extra_surprises = 2
const cheap_effort = 20_000

pub fn search(family: Family, max_effort: Int = default_effort) -> Search {
  var findings = Findings {}, effort = Effort {}
  for candidate in Candidates.new(family) {
    if reason_to_stop(candidate, findings.fewest, effort, max_effort) is some(limit) {
      effort.limit_reached = limit
      break
    }

    effort.steps += candidate.surprises.size
    marks = candidate.marks else continue
    for story in fitting_stories(family, marks, candidate.surprises.size, edit effort) {
      findings.add(family, story, candidate.surprises)
    }
  }

  var stories = findings.credible_stories()
  put_likeliest_payouts_first(family, edit stories)
  Search { stories, limit_reached: effort.limit_reached }
}

// The limit that keeps the search from trying this candidate, and so any later one.
fn reason_to_stop(candidate: Candidate, fewest: Int?, effort: Effort, max_effort: Int) -> Limit? {
  is_far_fetched = not candidate.is_known_to_fit
    and fewest is some(count)
    and candidate.surprises.size > count + extra_surprises
  if is_far_fetched and effort.steps >= cheap_effort { return :surprises }
  if effort.steps >= max_effort { :effort } else { none }
}

// All that the cash balance can tell two stories apart by.
type Amounts { cash: Cash, dividend_shares: List<Fraction?> }

fn Amounts.of(story: Story) -> Amounts {
  Amounts { cash: story.cash, dividend_shares: story.payouts.map(Payout.shares) }
}

// The stories that have fitted so far.
type Findings {
  simplest: Map<Amounts, Story> = Map(),
  credible: Set<Amounts> = Set(),     // those of any credible story, even if it isn't the simplest
  fewest: Int? = none,                // how many surprises the shares take
  called_for: Set<Surprise> = Set(),  // the surprises in the stories that take no more than that
}

// The stories have to be added simplest first.
fn Findings.add(edit self, family: Family, story: Story, surprises: [Surprise]) {
  @fewest = @fewest else surprises.size
  if @fewest == surprises.size { @called_for.extend(surprises) }

  amounts = Amounts.of(story)
  edit earlier = @simplest.get_or_insert(amounts, story)
  if earlier.rivals(story) { earlier.has_rival = true }
  if @is_credible(family, story, surprises) { @credible.add(amounts) }
}

// Cash alone shows a missed event only if a statement shows the opening. A guessed one could be
// picked to match a fee or a trade's wrong price.
fn Findings.is_credible(self, family: Family, story: Story, surprises: [Surprise]) -> Bool {
  rests_on_cash =
    surprises.any(each => each is :event_missed(_, _, _) and not @called_for.has(each))
  not (rests_on_cash and story.has_guessed_opening(family))
}

fn Findings.credible_stories(self) -> List<Story> {
  @simplest.filter_map((amounts, story) => if @credible.has(amounts) { story } else { none })
}
