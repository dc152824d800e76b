// The photo under the board, and the controls that choose it and set its scale.
import uploads
import ../rules/lengths { foot }
import ../rules/plan { most_extent }
import ../rules/vectors { rounded }
import ../state/camera
import ../state/photo
import ../state/tools
import ./controls { LengthField }

pub view Photo() {
  file = photo.file else return

  <img
    file={file}
    alt="The photo that you're tracing"
    style.left="{camera.placement.x}px"
    style.top="{camera.placement.y}px"
    style.width="{photo.width_in_feet * camera.placement.scale}px"
    on.error={photo.reject()}
  />
}

pub view PhotoSettings() {
  <section id="photo">
    <h2>"Trace from a photo"</h2>
    if photo.file is none {
      <p>"Put an aerial photo or a site plan under the drawing. It stays on this device."</p>
      <uploads.FileButton
        accept="image/*"
        multiple={false}
        on.files={
          for file in value {
            photo.set(file)
            tools.choose(:tape)
          }
        }
      >
        "Choose a photo"
      </uploads.FileButton>
    } else {
      <p>
        "Before you trace, stretch the Tape over something in the photo, and type its true length."
      </p>
      if tools.measured is some(tape) {
        <LengthField
          label="True length"
          length={rounded(tape.length)}
          least={foot}
          most={most_extent}
          on.enter={tools.set_true_length(value)}
        />
      }
      <button on.click={photo.remove()}>"Remove the photo"</button>
    }
  </section>
}
