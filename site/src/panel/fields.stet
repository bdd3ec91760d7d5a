// Controls that the detail panels share.
import icons { Icon }
import ../rules/parts { Part }
import ../state/commands
import ../state/document

// If the handler turns an entry down, the field goes back to `amount`.
pub view NumberField(label: Str, amount: F64, on.enter: F64, unit: Str = "ft") {
  <label>
    {label}
    <span class="input">
      <input
        inputmode="decimal"
        aria-label={label}
        value={amount.round_to(2)}
        on.change={on.enter(value)}
      />
      <span>{unit}</span>
    </span>
  </label>
}

pub view Problem(message: Text?) {
  if message is some(text) { <p class="alert danger" role="alert">{text}</p> }
}

pub view RemoveButton(part: Part, label: Str) {
  <button
    class="ghost"
    disabled={not part.can_remove(document.layout)}
    on.click={commands.remove_part(part)}
  >
    <Icon name={icons.trash_2}/>{label}
  </button>
}
