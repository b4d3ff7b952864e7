import ../drawing/terrain
import ../state/document

// The relief is a value of its own, so that renaming a place doesn't redraw the coast.
live relief = terrain.relief_of(document.village)
live outlines = @relief.outlines()

pub view Land() {
  for (level, outline) in @outlines key level { <path class={level.name} d={outline}/> }
}
