// One side's books, while they're being brought up to date.
import ./family { Step }
import ./history { History, Mark }
import ./position { Position }

pub data Books { steps: [Step], marks: List<Mark>, opening: Position, closing: Position }

// An event counts as missed if the side held none of its security. So when a missed merger leaves
// a side without the shares that later split, the split gets an explanation of its own.
pub fn Books.new(steps: [Step], story_marks: [Mark], opening: Position) -> Books {
  var marks = copy story_marks, position = copy opening
  for index, step in steps {
    if step is :event(event)
        and not position.shares.has(event.security)
        and marks[index] == :recorded {
      marks[index] = :missed
    }

    if marks[index] != :missed { step.apply(edit position) }
  }

  closing = History.new(steps, marks).replay(opening)
  Books { steps, marks, opening, closing }
}

// Returns what that changes.
pub fn Books.record(edit self, index: Size) -> Position {
  if @marks[index] == :recorded { return Position.empty() }
  @marks[index] = :recorded
  before = replace(edit @closing, History.new(@steps, @marks).replay(@opening))
  @closing.minus(before)
}
