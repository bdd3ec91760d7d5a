// The panel for whatever is selected.
import ../state/selection
import ./bus_details { BusDetails }

pub view Details() {
  match selection.part {
    some(:bus(position) | :waypoint(position, _)) => <BusDetails
      key={position}
      position={position}
    />
    else => <p class="muted">"Select something on the map to see its details."</p>
  }
}
