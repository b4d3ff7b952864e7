// The drill that a first visit opens with. Its plan works for the storm as it's drawn, but has too
// little in hand for a worse one, which leaves the visitor something to mend.
import ./clock { Minute }
import ./drill { Drill }
import ./geometry { Spot }
import ./journey { Trip }
import ./storm { Keyframe, Storm }
import ./village { FamilySize, Name, Place, Role, Route, RouteKind, Setup, Vehicle, Village }

table Site  | label: Name   | x: Int | y: Int {
  baybay    | "Baybay"      | 545    | 480
  riverside | "Riverside"   | 330    | 470
  bukid     | "Bukid"       | 115    | 385
  puti      | "Isla Puti"   | 800    | 330
  gamay     | "Isla Gamay"  | 775    | 125
  school    | "Hill School" | 235    | 155
  chapel    | "Chapel"      | 510    | 215
  market    | "Market"      | 365    | 280
  mill      | "Rice Mill"   | 140    | 255
}

fn Site.id(self) -> Int { Int(self) + 1 }

fn Site.role(self) -> Role {
  match self {
    :school => :shelter(70)
    :chapel => :shelter(60)
    :market | :mill => :junction
    else => :neighborhood([])
  }
}

const families: List<(Site, List<(Name, FamilySize)>)> = [
  (
    :baybay,
    [("Reyes", 6), ("Bautista", 5), ("Ocampo", 4), ("Salonga", 7), ("Lim", 3), ("Dizon", 4)],
  ),
  (:riverside, [("Mercado", 5), ("Aquino", 6), ("Tan", 4), ("Villar", 7), ("Ramos", 3)]),
  (:bukid, [("Magsino", 6), ("Flores", 5), ("Castro", 4)]),
  (:puti, [("Dagat", 6), ("Navarro", 4), ("Pascual", 5), ("Soriano", 3), ("Alon", 7), ("Cruz", 2)]),
  (:gamay, [("Abrenica", 5), ("Gomez", 3), ("Santos", 6), ("Yap", 4)]),
]

const routes: List<(RouteKind, Site, Site)> = [
  (:road, :baybay, :riverside),
  (:bridge, :riverside, :market),
  (:road, :riverside, :bukid),
  (:bridge, :bukid, :mill),
  (:road, :mill, :school),
  (:road, :market, :school),
  (:road, :market, :chapel),
  (:crossing, :baybay, :chapel),
  (:crossing, :puti, :chapel),
  (:crossing, :gamay, :chapel),
  (:crossing, :puti, :gamay),
]

const trips: List<(Vehicle, Minute, Site, Site)> = [
  (:truck, 0, :baybay, :school),
  (:truck, 100, :baybay, :school),
  (:truck, 208, :riverside, :chapel),
  (:truck, 278, :riverside, :school),
  (:truck, 348, :bukid, :school),
  (:first_boat, 15, :puti, :chapel),
  (:first_boat, 130, :puti, :chapel),
  (:first_boat, 210, :gamay, :chapel),
  (:second_boat, 30, :puti, :chapel),
  (:second_boat, 135, :gamay, :chapel),
]

fn example_storm() -> Storm {
  var made = Storm(Keyframe { minute: 0, eye: Spot { x: 965, y: 570 }, radius: 150, peak: 80 })
  made.set(Keyframe { minute: 190, eye: Spot { x: 880, y: 520 }, radius: 280, peak: 130 })
  made.set(Keyframe { minute: 340, eye: Spot { x: 690, y: 390 }, radius: 400, peak: 160 })
  made.set(Keyframe { minute: 480, eye: Spot { x: 400, y: 130 }, radius: 460, peak: 170 })
  made
}

pub fn san_isidro() -> Drill {
  places = Site.all.map(site => {
    Place {
      id: site.id(),
      name: site.label,
      spot: Spot { x: site.x, y: site.y },
      role: site.role(),
    }
  })

  var made = Drill {
    title: "San Isidro drill",
    village: Village { places },
    storm: example_storm(),
  }

  for (kind, from, to) in routes { _ = made.connect(kind, from.id(), to.id()) }
  for (home, members) in families {
    for (name, size) in members { made.add_family(home.id(), name, size) }
  }

  for vehicle in Vehicle.all { made.village.setup(vehicle).base = Site.chapel.id() }
  for (vehicle, starts, home, shelter) in trips {
    _ = made.add_trip(Trip { id: 0, vehicle, starts, home: home.id(), shelter: shelter.id() })
  }

  made
}
