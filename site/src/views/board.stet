// The drawing board.
import icons
import page
import extra/gestures
import widgets/shortcuts
import ../state/camera
import ../state/crosshair
import ../state/document
import ../state/commands
import ../state/pointer
import ./controls { IconButton }
import ./drawing { Fixtures, Paintwork, Pavement }
import ./labels { Labels }
import ../rules/lengths
import ../rules/plan
import ./overlays { Areas, Crosshair, LostStalls, Selection, Snags, Tracing }
import ./test_drive { TestDrive }
import ./toolbox { Toolbox }
import ./tracing_photo { Photo }
import ../state/photo
import ../state/tools

pub view Board() {
  var listener = shortcuts.Listener()
  live keys = if crosshair.is_shown { commands.pointing } else { commands.nudges }
  live row_tags = labels.row_tags(document.survey)

  task follow_size {
    await page.watch_rect("#board", found => {
      if found is some(box) { camera.resize(box.width, box.height) }
    })
  }

  <Photo/>
  <svg
    id="board"
    class.over-photo={photo.file is not none}
    viewBox={camera.view_box}
    role="application"
    aria-label="The lot"
    tabindex="0"
    class.drawing={tools.tool != :select}
    on.keydown={if @listener.press(event, @keys) is some(id) { commands.run(id) }}
    on.keyup={if event.key == "Tab" { crosshair.show() }}
    on.blur={crosshair.hide()}
    on.pointerdown={
      crosshair.hide()
      pointer.press(event)
    }
    on.pointermove={pointer.move(event)}
    on.pointerup={pointer.lift(event)}
    on.pointercancel={pointer.cancel(event)}
    on.pointerleave={tools.hover(none)}
    on.contextmenu={event.prevent_default()}
    on.wheel.prevent={camera.follow(gestures.wheel(event, always_zooms: true))}
  >
    <Grid/>
    <Pavement plan={document.plan}/>
    <Areas/>
    <Snags/>
    <LostStalls/>
    <Paintwork survey={document.survey} markings={document.markings}/>
    <Fixtures
      plan={document.plan}
      zones={document.markings.zones}
      placed={Labels(document.plan, @row_tags, camera.feet_per_pixel)}
      feet_per_pixel={camera.feet_per_pixel}
    />
    <TestDrive/>
    <Selection/>
    <Tracing/>
    <Crosshair/>
  </svg>
  <Toolbox/>
  <div class="floating zoom">
    <IconButton label="Zoom out" icon={icons.minus} on.click={commands.run(:zoom_out)}/>
    <IconButton label="Zoom in" icon={icons.plus} on.click={commands.run(:zoom_in)}/>
    <IconButton label="Show the whole lot" icon={icons.scan} on.click={commands.run(:fit)}/>
  </div>
}

// Its squares are ten feet across.
view Grid() {
  live reach = lengths.in_feet(plan.board_reach)

  <defs>
    <pattern id="grid" width="10" height="10" patternUnits="userSpaceOnUse">
      <path class="grid" d="M0 10V0H10"/>
    </pattern>
  </defs>
  <rect x={-@reach} y={-@reach} width={2.0 * @reach} height={2.0 * @reach} fill="url(#grid)"/>
}
