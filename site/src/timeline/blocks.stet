// Where each trip's block goes on its vehicle's track.
import unicode
import ../rules/clock
import ../rules/journey { Journey }

// In minutes. A trip that isn't made takes no time, but still needs a block to be picked up by.
const shortest = 22

pub data Block { journey: Journey, from: Int, until: Int }

pub fn lay_out(journeys: [Journey]) -> List<Block> {
  var blocks = List<Block>()
  for made in journeys {
    after = if made.ends == made.starts { blocks.last()?.until else 0 } else { 0 }
    least = if made.outcome is :completed { 0 } else { shortest }
    from = min(max(made.starts, after), clock.length - least)
    blocks.push(Block { journey: made, from, until: clock.nearest(max(made.ends, from + least)) })
  }

  // One that isn't made gives way to the next, and to the end of the drill.
  var room_until = clock.length
  for i in reverse 0..blocks.size {
    edit block = blocks[i]
    if block.journey.ends == block.journey.starts and block.until > room_until {
      block.until = max(room_until, shortest)
      block.from = block.until - shortest
    }

    room_until = block.from
  }

  blocks
}

// How much of the block, in percent, comes before the vehicle sets out for the shelter.
pub fn Block.percent_empty(self) -> F64 {
  sets_out = @journey.sets_out else return 100.0
  F64(sets_out - @from) * 100.0 / F64(@until - @from)
}

const fewest_letters = 3

// The least of a name that's worth showing on a block.
pub fn shortest_form(name: Str) -> Text {
  var letters = 0
  for (at, character) in unicode.char_indices(name) {
    if letters == fewest_letters { return "{name[..at]}…" }
    if unicode.is_letter(character) { letters += 1 }
  }

  name
}

expect ["Chapel", "St. Ana", "Niño", "Poo", "Uy"].map(it => shortest_form(it))
  == ["Cha…", "St. A…", "Niñ…", "Poo", "Uy"]
