// Relates positions in the report to those in the original.
import ./assembly { Assembly }
import ./changes { Change }
import ./review { Review }

// The wording of the accepted proposal at `index` is from `start` up to `end` in the report.
// `change` is that proposal's, without any spacing that it leaves to another.
pub data Placed { index: Size, change: Change, start: Size, end: Size }

pub type Layout { pub readonly text: Text, pub readonly placed: List<Placed>, made: Assembly }

pub fn Layout.new(state: Review) -> Layout {
  claim result.text.bytes == state.report()

  made = state.assembled()
  accepted =
    List.filled_by(state.size(), index => Size(index)).filter(i => state.choices[i] is :accepted)
  placed = made.parts.map(part => Placed {
    index: accepted[part.index],
    change: part.change,
    start: made.position(part.at),
    end: made.position(part.at + part.change.text.size),
  })

  Layout { text: made.text.utf8() else panic("no change splits a character"), placed, made }
}

// Returns the range of the report that stands for what this change would replace. It has the whole
// wording of each accepted proposal that overlaps the change.
pub fn Layout.range_of(self, change: Change) -> (Size, Size) {
  var start = change.start, end = change.end
  for part in @made.parts {
    made = part.change
    after = part.at + made.text.size
    if made.overlaps(change) {
      (start, end) = (min(start, part.at), after + max(change.end - made.end, 0))
    } else if made.end <= change.start {
      (start, end) = (after + change.start - made.end, after + change.end - made.end)
    }
  }

  (@made.position(start), @made.position(end))
}

// Returns the original's position for one in the report that isn't among an accepted wording's
// words. If a cut was made there, `is_after` says on which side of it.
pub fn Layout.in_original(self, position: Size, is_after: Bool) -> Size {
  var at = position
  for gone in @made.surplus {
    if gone.start < at or (is_after and gone.start == at) { at += gone.end - gone.start }
  }

  last = @made.parts.last_where(part => {
    part.at < at or (is_after and part.at == at and part.change.text.is_empty())
  }) else return at

  // It can still be in spacing that the wording begins or ends with.
  last.change.end + max(at - last.at - last.change.text.size, 0)
}
