// A first guess at a trip that someone is adding, which they can then change.
import ./clock { Minute }
import ./course { in_reach }
import ./journey { Trip }
import ./outlook { Outlook }
import ./village { Place, Vehicle, Village }

// It's none if the vehicle has nowhere to go.
pub fn likely_trip(village: Village, under: Outlook, vehicle: Vehicle, starts: Minute) -> Trip? {
  home = try likely_pick_up(village, under, vehicle)
  shelter = try likely_shelter(village, under, vehicle, home)
  Trip { id: 0, vehicle, starts, home: home.id, shelter: shelter.id }
}

// The most urgent waiting shelter where people are left, or else the most urgent neighborhood that
// still has people at home. One whose families all start in shelters comes last.
fn likely_pick_up(village: Village, under: Outlook, vehicle: Vehicle) -> Place? {
  at_end = under.rehearsal.at_end
  stops = village.waiting_shelters().filter(it => at_end.people_waiting_at(it.id) > 0)
  homes = (under.by_urgency(stops) + under.by_urgency(village.neighborhoods())).filter(home => {
    not shelters_in_reach(village, under, vehicle, home).is_empty()
  })

  homes.min_by(
    it => (it.is_neighborhood() and at_end.people_at_home(it.id) == 0, needs_no_trip(it))
  )
}

fn needs_no_trip(home: Place) -> Bool {
  families = home.families()
  not families.is_empty() and families.all(it => it.starts_in is not none)
}

// The nearest with room for any of those who are left. An ordinary one comes first.
fn likely_shelter(village: Village, under: Outlook, vehicle: Vehicle, home: Place) -> Place? {
  at_end = under.rehearsal.at_end
  left = at_end.households.filter(it => it.is_from(home.id) and not it.is_sheltered())
  smallest = left.map(it => Int(it.family.size)).min() else 1
  shelters_in_reach(village, under, vehicle, home).min_by(it => {
    is_full =
      at_end.people_inside(it.id) + at_end.people_waiting_at(it.id) + smallest > it.capacity()
    (is_full, it.is_for_waiting(), under.network.usual_minutes(vehicle, home.id, it.id) else 0)
  })
}

fn shelters_in_reach(
  village: Village,
  under: Outlook,
  vehicle: Vehicle,
  home: Place,
) -> List<Place> {
  in_reach(village, under.network, vehicle, home.id, village.destinations_from(home))
}
