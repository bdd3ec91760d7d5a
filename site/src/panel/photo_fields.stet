import icons { Icon }
import uploads
import ../state/entries { Entry }
import ../state/photo
import ./fields { NumberField }

pub view PhotoFields() {
  fn set_width(entry: Entry<F64>) {
    match photo.Width.of(entry.typed) {
      some(feet) => photo.resize(feet)
      none => entry.turn_down("It has to be from 20 to 3,000 ft across.")
    }
  }

  <h3>"Trace your own school"</h3>
  <p class="muted">
    "Lay an aerial photo over the map, with north up, and draw along its curbs. The photo isn't saved."
  </p>
  if photo.file is not none {
    <NumberField
      subject="The photo"
      label="Distance across the photo"
      amount={photo.width}
      on.enter={set_width(value)}
    />
  }
  <div class="row">
    <uploads.FileButton
      accept="image/*"
      multiple={false}
      on.files={for file in value { photo.show(file) }}
    >
      <Icon name={icons.image}/>"Choose a photo"
    </uploads.FileButton>
    if photo.file is not none {
      <button class="ghost" on.click={photo.remove()}>"Remove photo"</button>
    }
  </div>
}
