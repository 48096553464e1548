// Relates positions in the report to those in the original.
import ./assembly { Assembly }
import ./changes { Change }
import ./review { Review }

// The wording of the accepted proposal at `index` is from `start` up to `end` in the report.
// `change` is that proposal's, without any spacing that it leaves to another.
pub data Placed { index: Size, change: Change, start: Size, end: Size }

pub type Layout { pub readonly text: Text, pub readonly placed: List<Placed>, made: Assembly }

pub fn Layout.new(state: Review) -> Layout {
  claim result.text.bytes == state.report()

  made = state.assembled()
  accepted =
    List.filled_by(state.size(), index => Size(index)).filter(i => state.choices[i] is :accepted)
  placed = made.parts.map(part => Placed {
    index: accepted[part.index],
    change: part.change,
    start: made.position(part.at),
    end: made.position(part.at + part.change.text.size),
  })

  Layout { text: made.text.utf8() else panic("no change splits a character"), placed, made }
}

// Returns the range of the report that stands for what this change would replace. It has the whole
// wording of each accepted proposal that overlaps the change.
pub fn Layout.range_of(self, change: Change) -> (Size, Size) {
  var start = change.start, end = change.end
  for part in @made.parts {
    made = part.change
    after = part.at + made.text.size
    if made.overlaps(change) {
      (start, end) = (min(start, part.at), after + max(change.end - made.end, 0))
    } else if made.end <= change.start {
      (start, end) = (after + change.start - made.end, after + change.end - made.end)
    }
  }

  (@made.position(start), @made.position(end))
}
