// The roll of who is where. Each family has exactly one whereabouts, so every resident is always at
// home, aboard a vehicle or in a shelter, and families are never split up.
import ./village { Family, Vehicle, Village }

pub type Whereabouts =
  | at_home
  | riding(vehicle: Vehicle, shelter: Int)
  | stuck(vehicle: Vehicle)
  | sheltered(shelter: Int)

pub data Household { family: Family, home: Int, whereabouts: Whereabouts }

pub type Roll { village: Village, pub readonly households: List<Household> }
  // No vehicle takes more people than it holds.
  claim every vehicle: Vehicle {
    aboard(@households, vehicle) <= @village.setup(vehicle).seats
  }
  // Nor does a shelter, even once everyone who's on the way to it has arrived.
  claim every shelter: Int { booked(@households, shelter) <= capacity(@village, shelter) }
  // Those limits never change, and nobody is ever added to the roll or lost from it.
  claim every method { identical(old @village, @village) }
  claim every method { same_families(old @households, @households) }

spec fn same_families(before: [Household], after: [Household]) -> Bool {
  after.size == before.size and every i in 0..after.size {
    after[i].family == before[i].family and after[i].home == before[i].home
  }
}

pub fn Household.is_aboard(self, vehicle: Vehicle) -> Bool {
  @whereabouts is :riding(carrier, _) | :stuck(carrier) and carrier == vehicle
}

fn Household.has_place_in(self, shelter: Int) -> Bool {
  @whereabouts is :riding(_, place) | :sheltered(place) and place == shelter
}

pub fn Household.is_sheltered(self) -> Bool { @whereabouts is :sheltered(_) }

fn aboard(households: [Household], vehicle: Vehicle) -> Int {
  households.sum(it => if it.is_aboard(vehicle) { Int(it.family.size) } else { 0 })
}

fn booked(households: [Household], shelter: Int) -> Int {
  households.sum(it => if it.has_place_in(shelter) { Int(it.family.size) } else { 0 })
}

fn capacity(village: Village, shelter: Int) -> Int {
  if village.find_place(shelter) is some(place) { place.capacity() } else { 0 }
}

// Everyone starts at home.
pub fn Roll.new(take village: Village) -> Roll {
  claim result.households.map(it => it.family) == village.places.flat_map(it => it.families())
  claim every household in result.households { household.whereabouts == :at_home }

  households = village.places.flat_map(place => {
    place.families().map(family => Household { family, home: place.id, whereabouts: :at_home })
  })

  Roll { village, households }
}

// Takes the families of a neighborhood in their order, and passes over any that wouldn't fit in the
// vehicle or in the shelter that it's going to. Returns those that boarded.
pub fn Roll.board(edit self, vehicle: Vehicle, home: Int, shelter: Int) -> List<Family> {
  // Nobody is left behind who'd have fitted.
  claim every i in 0..@households.size {
    not (@households[i].home == home and @can_admit(i, vehicle, shelter))
  }

  var boarded = List<Family>()
  for i in 0..@households.size {
    if @households[i].home == home and @can_admit(i, vehicle, shelter) {
      @households[i].whereabouts = :riding(vehicle, shelter)
      boarded.push(@households[i].family)
    }
  }

  boarded
}

fn Roll.can_admit(self, index: Size, vehicle: Vehicle, shelter: Int) -> Bool {
  require index < @households.size

  size = @households[index].family.size
  @households[index].whereabouts == :at_home
    and aboard(@households, vehicle) + size <= @village.setup(vehicle).seats
    and booked(@households, shelter) + size <= capacity(@village, shelter)
}

pub fn Roll.arrive(edit self, vehicle: Vehicle) {
  for edit household in @households {
    if household.whereabouts is :riding(carrier, shelter) and carrier == vehicle {
      household.whereabouts = :sheltered(shelter)
    }
  }
}

// Those aboard stay there, and their places in the shelter go to others.
pub fn Roll.strand(edit self, vehicle: Vehicle) {
  for edit household in @households {
    if household.is_aboard(vehicle) { household.whereabouts = :stuck(vehicle) }
  }
}

pub fn Roll.people(self, is_counted: fn(Household) -> Bool) -> Int {
  @households.sum(it => if is_counted(it) { Int(it.family.size) } else { 0 })
}

pub fn Roll.people_aboard(self, vehicle: Vehicle) -> Int { aboard(@households, vehicle) }

pub fn Roll.people_at_home(self, home: Int) -> Int {
  @people(it => it.home == home and it.whereabouts == :at_home)
}

pub fn Roll.people_inside(self, shelter: Int) -> Int {
  @people(it => it.whereabouts == :sheltered(shelter))
}

pub fn Roll.people_sheltered(self) -> Int { @people(it => it.is_sheltered()) }

pub fn Roll.people_unsheltered(self) -> Int { @people(it => not it.is_sheltered()) }
