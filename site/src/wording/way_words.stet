// A way, given by every place that it passes. The one that stays open may not be the usual one.
import ../rules/travel { Link }
import ../rules/village { Village }

// Such as "Baybay → Market → Chapel".
pub fn with_arrows(village: Village, links: [Link]) -> Text {
  first = links.first() else return ""
  places = ([first.from] + links.map(link => link.to)).map(id => Text(village.place(id).name))
  "{places.join(" → ")}{choice_of_routes(village, links)}"
}

// Such as "Chapel via Mill and Market", for a way that ends at that place.
pub fn place_via(village: Village, place: Int, links: [Link]) -> Text {
  name = village.place(place).name
  places = if via(village, links) is some(words) { "{name} {words}" } else { Text(name) }
  "{places}{choice_of_routes(village, links)}"
}

// Such as "via Mill and Market", or "direct".
pub fn via_or_direct(village: Village, links: [Link]) -> Text {
  "{via(village, links) else "direct"}{choice_of_routes(village, links)}"
}

fn via(village: Village, links: [Link]) -> Text? {
  if links.size < 2 { return none }
  "via {listed(links[1..].map(link => Text(village.place(link.from).name)))}"
}

// Where a road and a bridge join the same two places, the places don't say which is taken.
fn choice_of_routes(village: Village, links: [Link]) -> Text {
  chosen = links.map(link => village.route(link.route)).filter(route => village.has_twin(route))
  if chosen.is_empty() { return "" }
  " (by {chosen.map(route => "the {village.name_of(route)}").join(" and ")})"
}

// Such as "A, B and C".
fn listed(items: [Text]) -> Text {
  if items.size < 2 { return items.join("") }
  "{items[..items.size - 1].join(", ")} and {items[items.size - 1]}"
}
