import ../state/selection { Subject }
import ./trip_form { TripForm }

pub view Inspector(subject: Subject) {
  match subject {
    :trip(id) => <TripForm id={id}/>
  }
}
