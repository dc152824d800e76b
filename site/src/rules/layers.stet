// Puts the painted lines in the order that they're counted, since a shared line goes to the first.
import ./markings { Markings }
import ./owners { Owned, lines_in }
import ./shapes { Segment }
import ./stripes
import ./vectors { Ruler }

// A layer's own lines are those from `first` on. The ones before are the earlier layers', and what
// lies along those is already painted.
pub data Layer { lines: List<Owned<Segment>>, first: Size }

pub fn Layer.length(self) -> Int { stripes.total_length(lines_in(@lines), first: @first) }

// Red lines come first, then white lines, and then the bars of hatching.
pub data Layers { red: Layer, white: Layer, bars: Layer }

pub fn Layers.new(markings: Markings) -> Layers {
  red = rounded_off(markings.zones.red)
  to_white = red + markings.lines + rounded_off(markings.zones.white)
  to_bars = to_white + markings.hatching + rounded_off(markings.zones.bars)
  Layers {
    bars: Layer { lines: to_bars, first: to_white.size },
    white: Layer { lines: to_white, first: red.size },
    red: Layer { lines: red, first: 0 },
  }
}

// A zone's strokes are rounded only here, to be measured along with the stalls' lines.
pub fn rounded_off(strokes: [Owned<Ruler>]) -> List<Owned<Segment>> {
  strokes.map(it => Owned {
    owner: it.owner,
    line: Segment { from: it.line.start.point(), to: it.line.at(it.line.length).point() },
  })
}
