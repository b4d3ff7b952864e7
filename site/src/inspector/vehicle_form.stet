import ../rules/village { Vehicle }
import ../state/document
import ./fields { Panel, PlaceField }

pub view VehicleForm(vehicle: Vehicle) {
  setup = document.village.setup(vehicle)
  stops = document.village.stops_for(vehicle)

  <Panel title={vehicle.label}>
    <div class="pair">
      <label>
        "People it holds"
        <input
          inputmode="numeric"
          value={setup.seats}
          on.change={document.change(open => open.village.setup(vehicle).seats = value)}
        />
      </label>
      if setup.base is some(base) and not stops.is_empty() {
        <PlaceField
          label="Starts from"
          places={stops}
          chosen={base}
          on.choose={document.change(open => open.village.setup(vehicle).base = value)}
        />
      }
    </div>
    <p class="muted">
      if vehicle.is_boat {
        "It can use only crossings."
      } else {
        "It can use only roads and bridges."
      }
      if setup.base is none {
        " Draw one, and it will start from there."
      } else if setup.base is some(base) and stops.is_empty() {
        " Draw one at {document.village.place(base).name}, and it will still start from there."
      }
    </p>
  </Panel>
}
