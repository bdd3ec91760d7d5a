// Controls that the detail panels share.
import browser
import icons { Icon }
import unicode
import ../rules/parts { Part }
import ../state/commands
import ../state/document
import ../state/entries { Entry }

// Whatever is typed here reaches `on.enter`, or is turned down with a notice that names `subject`.
// If the handler changes nothing, the field goes back to `text`. state/entries.stet says when an
// entry ends, so a field that's made without this view can lose what's typed in it.
pub view Field(
  subject: Str,
  label: Str,
  text: Str,
  on.enter: Entry<Text>,
  unit: Str? = none,
  ...input,
) {
  var is_unfinished = false

  // Escape, or a change in another tab, can take the field away.
  task report_unfinished {
    on_exit(() => if @is_unfinished {
      Entry { subject, typed: () }.turn_down("The entry for {label} was canceled.")
    })

    await until false
  }

  <label
    on.input={@is_unfinished = true}
    on.change={@is_unfinished = false}
    on.focusout={@is_unfinished = false}
  >
    {label}
    <span class="input">
      <input
        class={entries.field_class}
        aria-label={label}
        value={text}
        on.change={on.enter(Entry { subject, typed: value })}
        ...
      />
      if unit is some(name) { <span>{name}</span> }
    </span>
  </label>
}

pub view NumberField(subject: Str, label: Str, amount: F64, on.enter: Entry<F64>) {
  <Field
    subject={subject}
    label={label}
    text="{amount.round_to(2)}"
    unit="ft"
    inputmode="decimal"
    on.enter={match read_number(value.typed) {
      some(feet) => on.enter(Entry { subject, typed: feet })
      none => value.turn_down("{label} has to be just a number, such as 12.5.")
    }}
  />
}

// It may have the digits and the decimal mark of the reader's language.
fn read_number(typed: Str) -> F64? {
  mark =
    NumberFormat(navigator.language).format_to_parts(0.5).first_where(it => it.type == "decimal")
  var plain = ""
  for c in unicode.trim(typed).replace(mark?.value else ".", ".").chars {
    plain.add(unicode.digit_value(c).map(digit => "{digit}") else "{c}")
  }

  plain.to_float()
}

pub view RemoveButton(part: Part, label: Str) {
  <button
    class="ghost"
    disabled={not part.can_remove(document.layout)}
    on.click={commands.remove_part(part)}
  >
    <Icon name={icons.trash_2}/>{label}
  </button>
}
