// Controls that the detail panels share.
import icons { Icon }
import widgets/toasts
import ../rules/parts { Part }
import ../state/commands
import ../state/document

// If the handler turns an entry down, the field goes back to `amount`.
pub view NumberField(label: Str, amount: F64, on.enter: F64, unit: Str = "ft") {
  <label>
    {label}
    <span class="input">
      <input
        inputmode="decimal"
        aria-label={label}
        value={amount.round_to(2)}
        on.change={on.enter(value)}
      />
      <span>{unit}</span>
    </span>
  </label>
}

// The click that ends an entry may also take its panel away, so the reason can't be shown there.
pub fn turn_down(subject: Str, reason: Str) {
  toasts.show("{subject} wasn't changed. {reason}", kind: :error, duration: 15s)
}

pub view RemoveButton(part: Part, label: Str) {
  <button
    class="ghost"
    disabled={not part.can_remove(document.layout)}
    on.click={commands.remove_part(part)}
  >
    <Icon name={icons.trash_2}/>{label}
  </button>
}
