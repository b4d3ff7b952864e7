import ../state/selection { Subject }
import ./place_form { PlaceForm }
import ./route_form { RouteForm }
import ./storm_form { StormForm }
import ./trip_form { TripForm }
import ./vehicle_form { VehicleForm }

pub view Inspector(subject: Subject) {
  match subject {
    :place(id) => <PlaceForm id={id}/>
    :route(id) => <RouteForm id={id}/>
    :storm => <StormForm/>
    :trip(id) => <TripForm id={id}/>
    :vehicle(vehicle) => <VehicleForm vehicle={vehicle}/>
  }
}
