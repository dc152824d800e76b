// Shares the lot's feet of paint out among its rows and areas, since the crew is paid by them.
import ./dimensions { Paint }
import ./lengths { whole_feet }
import ./owners { Owned, Owner, lines_in }
import ./paint { Estimate, Markings }
import ./shapes { Segment }
import ./stripes

pub data Shares { lines: Map<Owner, Int>, red_lines: Map<Owner, Int>, hatching: Map<Owner, Int> }

// A line that's shared goes to whichever owner the totals come to first.
pub fn Shares.new(markings: Markings) -> Shares {
  // The crew is paid for all that's under Quantities, and for nothing twice.
  claim every settings: Paint { result.add_up_to(Estimate(markings, settings)) }

  (red, lines, with_bars) = markings.in_order()
  Shares {
    lines: share_out(lines, first: red.size),
    red_lines: share_out(red),
    hatching: share_out(with_bars, first: lines.size),
  }
}

spec fn Shares.add_up_to(self, totals: Estimate) -> Bool {
  @lines.values().sum() == totals.line_length
    and @red_lines.values().sum() == totals.red_length
    and @hatching.values().sum() == totals.hatch_length
}

// The lines before `first` are already painted.
fn share_out(lines: [Owned<Segment>], first: Size = 0) -> Map<Owner, Int> {
  require first <= lines.size
  claim result.values().sum() == stripes.added_lengths(lines_in(lines), first).sum()

  var shares = Map<Owner, Int>()
  for i, length in stripes.added_lengths(lines_in(lines), first) {
    shares.get_or_insert(lines[first + i].owner, 0) += length
  }

  shares
}

// Such as "297 ft of lines, 55 ft of hatching".
pub fn Shares.describe(self, owner: Owner) -> Text {
  kinds = [
    (@lines.get(owner), "lines"),
    (@red_lines.get(owner), "red lines"),
    (@hatching.get(owner), "hatching"),
  ]
  figures = kinds.filter_map(((share, kind)) => {
    length = try share
    if lengths.nearest_feet(length) == 0 { none } else { "{whole_feet(length)} of {kind}" }
  })

  if figures.is_empty() { "none" } else { figures.join(", ") }
}
