// What the board shows on top of the paint, none of which goes to the crew.
import ../rules/roads { place_of }
import ../state/document
import ./paths

pub view LostStalls() {
  for i, it in document.survey.stalls key i {
    if it.verdict.is_loss() {
      <path class="lost" data-verdict={it.verdict} d={paths.quad(it.stall.bay.shape)}/>
      if it.verdict == :no_side_space and it.stall.side_space is some(space) {
        <path class="lost" data-verdict={it.verdict} d={paths.quad(space.shape)}/>
      }
    }
  }
}

// The stretches of aisle that traffic can't flow through.
pub view Snags() {
  live traffic = document.survey.traffic

  for i, leg in @traffic.roads.legs key i {
    passage = @traffic.passage(leg)
    if passage is :flowing | :outside or leg.is_sliver() { continue }
    ends = [place_of(document.plan, leg.from), place_of(document.plan, leg.to)]
    <path class="snag" data-passage={passage} d={paths.line(ends)}/>
  }
}
