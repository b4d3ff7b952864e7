// The roll of who is where. Each family has exactly one whereabouts, so every resident is always at
// home, aboard a vehicle or in a shelter, and families are never split up.
import ./village { Family, Vehicle, Village }

pub type Whereabouts =
  | at_home
  | riding(vehicle: Vehicle, shelter: Int)
  | stuck(vehicle: Vehicle)
  | waiting(shelter: Int)
  | sheltered(shelter: Int)

// How a family came to a waiting shelter. It keeps this after it has gone on from there.
pub data Stopover { shelter: Int, minute: Int, vehicle: Vehicle }

pub data Household {
  family: Family,
  home: Int,
  whereabouts: Whereabouts,
  stopover: Stopover? = none,
}

pub type Roll { pub readonly village: Village, pub readonly households: List<Household> }
  // No vehicle takes more people than it holds.
  claim every vehicle: Vehicle {
    aboard(@households, vehicle) <= @village.setup(vehicle).seats
  }
  // Nor does a shelter, even once everyone who's on the way to it has arrived.
  claim every shelter: Int { booked(@households, shelter) <= capacity(@village, shelter) }
  // Nobody counts as safe anywhere but in an ordinary shelter, or waits anywhere but in a waiting
  // one.
  claim every household in @households { is_in_place(@village, household) }
  // A family that starts in a shelter is always there, and so is never aboard or stranded.
  claim every household in @households {
    if household.family.starts_in is some(shelter) {
      household.whereabouts == :sheltered(shelter) and household.stopover is none
    }
  }
  // Those limits never change, and nobody is ever added to the roll or lost from it.
  claim every method { identical(old @village, @village) }
  claim every method { same_families(old @households, @households) }
  // Nobody goes back home, leaves an ordinary shelter, changes vehicles anywhere but in a waiting
  // one, or comes to a shelter during the drill other than by riding to it.
  claim every method {
    every i, now in @households {
      may_become((old @households)[i].whereabouts, now.whereabouts)
    }
  }

spec fn is_in_place(village: Village, household: Household) -> Bool {
  role = match household.whereabouts {
    :at_home => return household.stopover is none
    :stuck(_) => return true
    :riding(_, shelter) | :waiting(shelter) | :sheltered(shelter) =>
      village.find_place(shelter)?.role
  }

  match (household.whereabouts, role) {
    (:riding(_, _) | :sheltered(_), some(:shelter(_))) => true
    (:riding(_, _), some(:waiting_shelter(_))) => household.stopover is none
    (:waiting(shelter), some(:waiting_shelter(_))) => household.stopover?.shelter == shelter
    else => false
  }
}

spec fn may_become(before: Whereabouts, after: Whereabouts) -> Bool {
  after == before or match before {
    :at_home | :waiting(_) => after is :riding(_, _)
    :riding(vehicle, shelter) =>
      after == :sheltered(shelter) or after == :waiting(shelter) or after == :stuck(vehicle)
    :stuck(_) | :sheltered(_) => false
  }
}

pub spec fn same_families(before: [Household], after: [Household]) -> Bool {
  after.size == before.size and every i in 0..after.size {
    after[i].family == before[i].family and after[i].home == before[i].home
  }
}

pub fn Household.is_aboard(self, vehicle: Vehicle) -> Bool {
  @whereabouts is :riding(carrier, _) | :stuck(carrier) and carrier == vehicle
}

fn Household.has_place_in(self, shelter: Int) -> Bool {
  @whereabouts is :riding(_, place) | :waiting(place) | :sheltered(place) and place == shelter
}

fn Household.is_at_home_in(self, home: Int) -> Bool { @home == home and @whereabouts == :at_home }

// Whether it's waiting in this shelter, and had arrived by this minute.
pub fn Household.is_ready_at(self, shelter: Int, minute: Int) -> Bool {
  @whereabouts == :waiting(shelter) and @stopover is some(stopover) and stopover.minute <= minute
}

// Whether it starts at home in this neighborhood, or has been brought to this waiting shelter.
pub fn Household.is_from(self, place: Int) -> Bool {
  (@home == place and @family.starts_in is none) or @stopover?.shelter == place
}

pub fn Household.is_sheltered(self) -> Bool { @whereabouts is :sheltered(_) }

fn aboard(households: [Household], vehicle: Vehicle) -> Int {
  households.sum(it => if it.is_aboard(vehicle) { Int(it.family.size) } else { 0 })
}

fn booked(households: [Household], shelter: Int) -> Int {
  households.sum(it => if it.has_place_in(shelter) { Int(it.family.size) } else { 0 })
}

fn capacity(village: Village, shelter: Int) -> Int {
  if village.find_place(shelter) is some(place) { place.capacity() } else { 0 }
}

pub spec fn lives_in(village: Village, household: Household) -> Bool {
  any place in village.places {
    place.id == household.home
      and place.role is :neighborhood(families)
      and families.has(household.family)
  }
}

pub spec fn is_where_it_started(household: Household) -> Bool {
  match household.whereabouts {
    :at_home => household.family.starts_in is none
    :sheltered(shelter) => household.family.starts_in == shelter
    else => false
  }
}

pub fn Roll.new(take village: Village) -> Roll {
  // A drill can't start a family anywhere else, or overfill a shelter from the start.
  require village.can_start()

  claim result.households.map(it => it.family) == village.places.flat_map(it => it.families())
  claim every household in result.households { is_where_it_started(household) }
  claim every household in result.households { lives_in(village, household) }
  claim identical(result.village, village)

  households = village.places.flat_map(place => {
    place.families().map(family => Household {
      family,
      home: place.id,
      whereabouts: if family.starts_in is some(shelter) { :sheltered(shelter) } else { :at_home },
    })
  })

  Roll { village, households }
}

// Takes the families of a neighborhood in their order, and passes over any that wouldn't fit in the
// vehicle or in the shelter that it's going to. Returns those that boarded.
pub fn Roll.board(edit self, vehicle: Vehicle, home: Int, shelter: Int) -> List<Family> {
  // Only those who are at home in this neighborhood move, and only onto this vehicle.
  claim every i, before in old @households {
    @households[i] == before
      or (before.home == home
        and before.whereabouts == :at_home
        and @households[i] == Household { ..before, whereabouts: :riding(vehicle, shelter) })
  }

  claim result == moved(old @households, @households)

  // Nobody is left behind who'd have fitted.
  claim every i in 0..@households.size {
    not (@households[i].is_at_home_in(home) and @has_room_for(i, vehicle, shelter))
  }

  var boarded = List<Family>()
  for i in 0..@households.size {
    invariant boarded == moved((old @households)[..i], @households[..i])

    if @households[i].is_at_home_in(home) and @has_room_for(i, vehicle, shelter) {
      @households[i].whereabouts = :riding(vehicle, shelter)
      boarded.push(@households[i].family)
    }
  }

  boarded
}

// The families whose whereabouts have changed, in their order.
spec fn moved(before: [Household], after: [Household]) -> [Family] {
  (some(was), some(now)) = (before.last(), after.last()) else return []
  moved(before[..before.size - 1], after[..after.size - 1])
    + if now.whereabouts == was.whereabouts { [] } else { [was.family] }
}

// Takes the families that had come to the waiting shelter `from` by the minute `begins`, in order
// of arrival, and passes over any that wouldn't fit. Returns those that boarded.
pub fn Roll.pick_up(
  edit self,
  vehicle: Vehicle,
  from: Int,
  shelter: Int,
  begins: Int,
) -> List<Family> {
  require not @village.is_for_waiting(shelter)

  // Only those who were already waiting here move, and only onto this vehicle.
  claim every i, before in old @households {
    @households[i] == before
      or (before.is_ready_at(from, begins)
        and @households[i] == Household { ..before, whereabouts: :riding(vehicle, shelter) })
  }

  // None of them is left behind who'd have fitted.
  claim every i in 0..@households.size {
    not (@households[i].is_ready_at(from, begins) and @has_room_for(i, vehicle, shelter))
  }

  var boarded = List<Family>()
  queue = in_order_of_arrival(@households)
  for done, i in queue {
    invariant every passed in queue[..done] {
      not (@households[passed].is_ready_at(from, begins)
        and @has_room_for(passed, vehicle, shelter))
    }

    if @households[i].is_ready_at(from, begins) and @has_room_for(i, vehicle, shelter) {
      @households[i].whereabouts = :riding(vehicle, shelter)
      boarded.push(@households[i].family)
    }
  }

  boarded
}

// The positions of the families that have come to a waiting shelter. Ties go by the vehicle that
// brought them, and then by listed order.
fn in_order_of_arrival(households: [Household]) -> List<Size> {
  claim every i in result { i < households.size }
  claim every i, household in households { household.stopover is none or result.has(i) }

  var queue = List<Size>()
  for i, household in households {
    if household.stopover is not none { queue.push(i) }
  }

  queue.sorted_by(
    i => households[i].stopover.map(it => (it.minute, Int(it.vehicle))) else panic("it has come")
  )
}

fn Roll.has_room_for(self, index: Size, vehicle: Vehicle, shelter: Int) -> Bool {
  require index < @households.size

  size = @households[index].family.size
  aboard(@households, vehicle) + size <= @village.setup(vehicle).seats
    and booked(@households, shelter) + size <= capacity(@village, shelter)
}

pub fn Roll.arrive(edit self, vehicle: Vehicle, minute: Int) {
  // This vehicle's passengers enter the shelter that they set out for, and nobody else moves.
  claim every i, before in old @households {
    (@households[i].whereabouts, @households[i].stopover) == match before.whereabouts {
      :riding(carrier, shelter) if carrier == vehicle => if @village.is_for_waiting(shelter) {
        (Whereabouts.waiting(shelter), some(Stopover { shelter, minute, vehicle }))
      } else {
        (Whereabouts.sheltered(shelter), before.stopover)
      }
      else => (before.whereabouts, before.stopover)
    }
  }

  for edit household in @households {
    if household.whereabouts is :riding(carrier, shelter) and carrier == vehicle {
      if @village.is_for_waiting(shelter) {
        household.whereabouts = :waiting(shelter)
        household.stopover = Stopover { shelter, minute, vehicle }
      } else {
        household.whereabouts = :sheltered(shelter)
      }
    }
  }
}

// Those aboard stay there, and their places in the shelter go to others.
pub fn Roll.strand(edit self, vehicle: Vehicle) {
  // This vehicle's passengers are stuck aboard it, and nobody else moves.
  claim every i, before in old @households {
    @households[i] == match before.whereabouts {
      :riding(carrier, _) if carrier == vehicle => Household {
        ..before,
        whereabouts: :stuck(vehicle),
      }
      else => before
    }
  }

  for edit household in @households {
    if household.is_aboard(vehicle) { household.whereabouts = :stuck(vehicle) }
  }
}

// The families that came to this waiting shelter from the minute `first` to `last`, as they came.
pub fn Roll.arrivals_at(self, shelter: Int, first: Int, last: Int) -> List<Family> {
  in_order_of_arrival(@households)
    .map(i => @households[i])
    .filter(
      it => it.stopover is some(came) and came.shelter == shelter and first <= came.minute <= last
    )
    .map(it => it.family)
}

pub fn Roll.people(self, is_counted: fn(Household) -> Bool) -> Int {
  @households.sum(it => if is_counted(it) { Int(it.family.size) } else { 0 })
}

pub fn Roll.people_aboard(self, vehicle: Vehicle) -> Int {
  // This counts without the helpers that boarding uses, so a slip in them can't hide a crowd.
  claim result == @households.sum(it => match it.whereabouts {
    :riding(carrier, _) | :stuck(carrier) if carrier == vehicle => Int(it.family.size)
    else => 0
  })

  claim result <= @village.fleet[Int(vehicle)].seats

  aboard(@households, vehicle)
}

pub fn Roll.people_at_home(self, home: Int) -> Int { @people(it => it.is_at_home_in(home)) }

pub fn Roll.people_inside(self, shelter: Int) -> Int {
  claim result == @households.sum(it => if it.whereabouts == :sheltered(shelter) {
    Int(it.family.size)
  } else {
    0
  })

  // Anyone who's inside is in a real shelter, which holds them all.
  claim result == 0 or any place in @village.places {
    place.id == shelter and place.role is :shelter(holds) and result <= holds
  }

  inside = @people(it => it.whereabouts == :sheltered(shelter))
  prove 0 <= inside <= booked(@households, shelter)
  inside
}

pub fn Roll.people_waiting_at(self, shelter: Int) -> Int {
  claim result == @households.sum(it => if it.whereabouts == :waiting(shelter) {
    Int(it.family.size)
  } else {
    0
  })

  // Anyone who's waiting is in a real waiting shelter, which holds them all.
  claim result == 0 or any place in @village.places {
    place.id == shelter and place.role is :waiting_shelter(holds) and result <= holds
  }

  waiting = @people(it => it.whereabouts == :waiting(shelter))
  prove 0 <= waiting <= booked(@households, shelter)
  waiting
}

pub fn Roll.people_sheltered(self) -> Int { @people(it => it.is_sheltered()) }

pub fn Roll.people_unsheltered(self) -> Int { @people(it => not it.is_sheltered()) }
