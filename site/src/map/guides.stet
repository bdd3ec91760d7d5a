// What helps with drawing to scale.
import widgets/toasts
import ../state/camera
import ../state/photo

// It lies over the map like tracing paper, so that what's drawn doesn't hide it.
pub view Photo() {
  file = photo.file else return
  middle = (photo.center - camera.shown.low) / camera.pixel

  <img
    class="photo"
    alt="Aerial photo"
    file={file}
    style.left="{middle.x}px"
    style.top="{middle.y}px"
    style.width="{photo.width / camera.pixel}px"
    on.error={
      photo.remove()
      toasts.show("That file isn't a picture.", kind: :error)
    }
  />
}

pub view ScaleBar() {
  feet =
    [5.0, 10.0, 20.0, 50.0, 100.0, 200.0].first_where(it => it / camera.pixel >= 50.0) else 500.0

  <span class="scale-bar wide-only" style.width="{feet / camera.pixel}px">"{feet} ft"</span>
}
