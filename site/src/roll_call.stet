// Where everyone is at the minute that's being shown.
import ./rules/village { Vehicle }
import ./state/document
import ./state/results

pub view RollCall() {
  now = results.roll_now
  stops = document.village.waiting_shelters()
  counts = [
    ("home", "at home", now.people(it => it.whereabouts == :at_home)),
    ("aboard", "aboard", Vehicle.all.sum(vehicle => now.people_aboard(vehicle))),
    ("waiting", "waiting", stops.sum(it => now.people_waiting_at(it.id))),
    ("safe", "in shelter", now.people_sheltered()),
  ].filter(it => it.0 != "waiting" or not stops.is_empty())

  <div class="roll-call" role="group" aria-label="Roll call">
    <ul>
      for (kind, label, count) in counts key kind {
        <li data-kind={kind}><b>{count}</b>" {label}"</li>
      }
    </ul>
    <div class="bar">
      for (kind, _, count) in counts key kind {
        <span data-kind={kind} style.flex-grow={count}></span>
      }
    </div>
  </div>
}
