// The rows of the queue, one for each proposal. A bracket joins those that are alternatives.
import extra/term_ui as ui
import extra/tui { Run, Style }
import ./desk { Desk }
import ./grouping { Group }
import ./queue { Status }
import ./wording

pub const removed = Style { color: :red, strike: true }
pub const added = Style { color: :green, bold: true }
pub const names = Style { color: :cyan }
pub const mine = Style { color: :yellow, bold: true }

// More than fits on a row. The paragraph shows the whole change.
const max_summary_bytes = 400

pub table status_style(status: Status) -> Style {
  :undecided => Style {}
  :postponed => Style { color: :yellow }
  :accepted  => Style { color: :green }
  :rejected  => Style { color: :red }
  :ruled_out => Style { dim: true }
}

// Returns the range of proposals to list. It has all of the selected one's group, if that fits.
pub fn window(desk: Desk, height: Size) -> (Size, Size) {
  size = desk.review.size()
  if size <= height { return (0, size) }
  group = desk.group_of(desk.selected)
  (first, end) = if group.end - group.first <= height {
    (group.first, group.end)
  } else {
    (desk.selected, desk.selected + 1)
  }

  top = (first - (height - (end - first)) / 2).clamp(0, size - height)
  (top, top + height)
}

pub fn draw(desk: Desk, index: Size) {
  status = desk.statuses[index]
  reviewers = desk.review.proposals.value[index].reviewers
  is_selected = index == desk.selected
  ui.row(gap: 1, () => {
    label = (if is_selected { "▶ " } else { "  " }) + status.label.pad_end(9)
    ui.label(label, style: Style { ..status_style(status), reverse: is_selected })
    ui.label(bracket(desk.group_of(index), index), style: Style { color: :magenta })
    ui.styled_text(summary(desk, index), wraps: false, width: :fill)
    ui.label(reviewers.join(", "), style: names, align: :right, width: :at_most(24))
    if desk.review.is_mine(index) { ui.label("✎ mine", style: mine) }
  })
}

fn bracket(group: Group, index: Size) -> Str {
  match (index == group.first, index == group.end - 1) {
    (true, true) => "    "
    (true, false) => "┌   "
    (false, false) => "├ or"
    (false, true) => "└ or"
  }
}

fn summary(desk: Desk, index: Size) -> List<Run> {
  (before, after) =
    wording.versions(desk.review.original.value, desk.review.change(index), max_summary_bytes)
  if before.is_empty() {
    return [Run { text: "add " }, Run { text: "“{after}”", style: added }]
  }

  if after.is_empty() {
    return [Run { text: "cut " }, Run { text: "“{before}”", style: removed }]
  }

  // Alternatives differ in their new wording, so leave room for that.
  [
    Run { text: tui.truncate(before, 18), style: removed },
    Run { text: " → " },
    Run { text: after, style: added },
  ]
}
