// Small controls that several views share.
import icons { Icon }
import widgets/toasts
import ../rules/dimensions
import ../rules/lengths

pub view IconButton(label: Str, icon: icons.Drawing, ...button) {
  <button ... type="button" class="ghost icon" aria-label={label} data-tip={label}>
    <Icon name={icon}/>
  </button>
}

// An entry that's refused is put back as it was, so the field always shows what the plan uses.
pub view LengthInput(
  label: Str,
  length: Int,
  on.enter: Int,
  least: Int = dimensions.least_measure,
  most: Int = dimensions.most_measure,
) {
  fn enter(typed: Str) {
    if lengths.parse(typed) is some(entered) and least <= entered <= most {
      return on.enter(entered)
    }

    toasts.show(
      "{label} has to be from {lengths.show(least)} to {lengths.show(most)}.",
      kind: :warning,
    )
  }

  <input
    aria-label={label}
    autocomplete="off"
    value={lengths.show(length)}
    on.change={enter(value)}
  />
}

pub view LengthField(
  label: Str,
  length: Int,
  on.enter: Int,
  least: Int = dimensions.least_measure,
  most: Int = dimensions.most_measure,
) {
  <label>
    {label}
    <LengthInput
      label={label}
      length={length}
      least={least}
      most={most}
      on.enter={on.enter(value)}
    />
  </label>
}

// A row of buttons, of which those that are on have `aria-pressed`.
pub view Choices(label: Str, children: view()) {
  <div class="segmented choices" role="group" aria-label={label}>children()</div>
}
