// Shares the lot's feet of paint out among its rows and areas, since the crew is paid by them.
import ./dimensions { Paint }
import ./estimate { Estimate }
import ./layers { Layer, Layers }
import ./lengths { whole_feet }
import ./markings { Markings }
import ./owners { Owned, Owner, lines_in }
import ./shapes { Segment }
import ./stripes

pub data Shares { lines: Map<Owner, Int>, red_lines: Map<Owner, Int>, hatching: Map<Owner, Int> }

// A line that's shared goes to whichever owner the totals come to first.
pub fn Shares.new(markings: Markings) -> Shares {
  // The crew is paid for all that's under Quantities, and for nothing twice.
  claim every settings: Paint {
    if Estimate.new(markings, settings) returns totals { result.add_up_to(totals) }
  }

  layers = Layers(markings)
  Shares {
    lines: share_out(layers.white),
    red_lines: share_out(layers.red),
    hatching: share_out(layers.bars),
  }
}

spec fn Shares.add_up_to(self, totals: Estimate) -> Bool {
  @lines.values().sum() == totals.line_length
    and @red_lines.values().sum() == totals.red_length
    and @hatching.values().sum() == totals.hatch_length
}

fn share_out(layer: Layer) -> Map<Owner, Int> {
  require layer.first <= layer.lines.size
  spec own = layer.lines[layer.first..]
  spec added = stripes.added_lengths(lines_in(layer.lines), layer.first)
  claim result.values().sum() == added.sum()

  // Nobody is paid for another's line.
  claim every owner: Owner { (result.get(owner) else 0) == owed(owner, own, added) }

  var shares = Map<Owner, Int>()
  for i, length in stripes.added_lengths(lines_in(layer.lines), layer.first) {
    invariant shares.values().sum() == added[..i].sum()
    invariant every owner: Owner { (shares.get(owner) else 0) == owed(owner, own, added[..i]) }

    shares.get_or_insert(layer.lines[layer.first + i].owner, 0) += length
  }

  shares
}

spec fn owed(owner: Owner, lines: [Owned<Segment>], added: [Int]) -> Int {
  if added.is_empty() or added.size > lines.size { return 0 }
  last = added.size - 1
  owed(owner, lines, added[..last]) + if lines[last].owner == owner { added[last] } else { 0 }
}

// Such as "297 ft of lines, 55 ft of hatching".
pub fn Shares.describe(self, owner: Owner) -> Text {
  kinds = [
    (@lines.get(owner), "lines"),
    (@red_lines.get(owner), "red lines"),
    (@hatching.get(owner), "hatching"),
  ]
  figures = kinds.filter_map(((share, kind)) => {
    length = try share
    if lengths.nearest_feet(length) == 0 { none } else { "{whole_feet(length)} of {kind}" }
  })

  if figures.is_empty() { "none" } else { figures.join(", ") }
}
