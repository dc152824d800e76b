// Starting another plan, and keeping one in a file.
import browser
import json
import widgets/dialog
import widgets/toasts
import ../rules/example
import ../rules/plan { Plan }
import ./camera
import ./document
import ./navigation
import ./tools

// The wrapper tells a plan from other JSON, which would otherwise read as an empty one.
data PlanFile { striping_plan: Plan }
PlanFile is json.Json { is_saved = true }

// Her dimension table and her paint carry over to the next lot.
pub fn start_new_lot() {
  start(Plan { dimensions: document.saved.dimensions, paint: document.saved.paint })
}

pub action start(plan: Plan) {
  skip if running

  await replace_plan(plan)
}

pub action open(file: File) {
  queue if running

  text = await Files.read_text(file)
  if text is some(contents) and json.try_decode<PlanFile>(contents) is some(found) {
    await replace_plan(found.striping_plan)
  } else {
    toasts.show("That file isn't a striping plan.", kind: :error)
  }
}

pub fn download() {
  contents = json.encode(PlanFile { striping_plan: document.saved })
  Files.download(File([contents], "{document.saved.name}.json"))
}

// The browser keeps just one plan, and Undo doesn't outlast a reload, so this asks first.
fn replace_plan(plan: Plan) {
  if document.saved != example.market() and document.saved != Plan {} {
    detail =
      "This browser keeps one plan at a time. Download this one first if you want to keep it."
    if not await dialog.confirm(
      "Replace {document.saved.name}?",
      detail: detail,
      accept: "Replace",
    ) {
      return
    }
  }

  document.select(none)
  document.save(plan)
  tools.forget_tracing()
  tools.choose(if plan.corners.is_empty() { :edge } else { :select })
  navigation.show(:layout)
  camera.fit()
}
