// Finds the part of the report that the author can retype.
import ./layout { Layout }
import ./plain_text { byte_order_mark, max_context_bytes, paragraph_end, paragraph_start }
import ./review { Review }
import ./words

// `text` is at `start` in the report, and the proposal is at `cursor` in that text.
pub data Passage { start: Size, text: Text, cursor: Size, is_shortened: Bool }

pub fn Passage.end(self) -> Size { @start + @text.size }

// Returns the report's paragraphs that this proposal reaches into, whether or not it's accepted.
pub fn around(state: Review, index: Size) -> Passage {
  laid = Layout.new(state)
  report = laid.text[..]
  (from, to) = laid.range_of(state.change(index))
  before = report[..from].last_bytes(max_context_bytes)
  after = report[to..].first_bytes(max_context_bytes)
  var lead = before[paragraph_start(before)..], rest = after[..paragraph_end(after)]

  // The outermost word of a shortened paragraph may not be whole, so it's left out.
  is_lead_shortened = lead.size == before.size and before.size < from
  is_rest_shortened = rest.size == after.size and to + after.size < report.size
  if is_lead_shortened {
    lead = lead[(words.split(lead).get(1)?.start else lead.size)..]
  }

  if is_rest_shortened {
    rest = rest[..(words.split(rest).reversed().get(1)?.end() else 0)]
  }

  if lead.size == from { lead = lead.trim_prefix(byte_order_mark) }

  start = from - lead.size
  var text = report[start..to + rest.size]
  if to + rest.size == report.size and text.strip_suffix("\n") is some(line) {
    text = line.trim_suffix("\r")
  }

  Passage {
    start,
    text,
    cursor: min(lead.size, text.size),
    is_shortened: is_lead_shortened or is_rest_shortened,
  }
}
