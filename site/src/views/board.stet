// The drawing board.
import page
import ../state/camera
import ../state/document
import ./drawing { Fixtures, Paintwork, Pavement }
import ../rules/lengths
import ../rules/plan
import ./overlays

pub view Board() {
  task follow_size {
    await page.watch_rect("#board", found => {
      if found is some(box) { camera.resize(box.width, box.height) }
    })
  }

  <svg id="board" viewBox={camera.view_box} role="img" aria-label="The lot">
    <Grid/>
    <Pavement plan={document.plan}/>
    <overlays.Snags/>
    <overlays.LostStalls/>
    <Paintwork survey={document.survey} markings={document.markings}/>
    <Fixtures plan={document.plan} rows={document.rows} feet_per_pixel={camera.feet_per_pixel}/>
  </svg>
}

// Its squares are ten feet across.
view Grid() {
  live reach = lengths.in_feet(plan.board_reach)

  <defs>
    <pattern id="grid" width="10" height="10" patternUnits="userSpaceOnUse">
      <path class="grid" d="M0 10V0H10"/>
    </pattern>
  </defs>
  <rect x={-@reach} y={-@reach} width={2.0 * @reach} height={2.0 * @reach} fill="url(#grid)"/>
}
