// People, families and distances, as every part of the page writes them.
import ../rules/geometry { units_per_km }
import ../rules/village { Family }

pub fn people(count: Int) -> Text { count.with_noun("person", "people") }

// Such as "Reyes (6), Lim (3)".
pub fn family_list(families: [Family]) -> Text {
  families.map(family => "{family.name} ({family.size})").join(", ")
}

pub fn km(units: Int) -> Text { "{(F64(units) / F64(units_per_km)).to_fixed(1)} km" }
