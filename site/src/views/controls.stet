// Small controls that several views share.
import icons { Icon }

pub view IconButton(label: Str, icon: icons.Drawing, ...button) {
  <button ... type="button" class="ghost icon" aria-label={label} data-tip={label}>
    <Icon name={icon}/>
  </button>
}
