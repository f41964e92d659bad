// Makes up earthquakes, and the arrivals that stations would record.
import random
import ./catalog
import ./events { Seconds }
import ./grid { Shape }
import ./stencil

// There's one event in each minute, and this many minutes are within the range of an arrival's
// time.
pub type EventCount = Int where 0 <= it <= 100_000_000
pub type Noise = F64 where 0.0 <= it <= 100.0
pub type Percent = Int where 0 <= it <= 100

const minute = 60 * stencil.ticks_per_second

// The origin is in ticks.
pub data Quake { number: Int, index: Size, origin: Int }

pub fn any_quakes(edit rng: random.Rng, shape: Shape, count: EventCount) -> List<Quake> {
  List.filled_by(count, i => {
    Quake {
      number: i + 1,
      index: rng.below(shape.cell_count()),
      origin: i * minute + rng.below(minute),
    }
  })
}

// It has the same first columns as the line that `locate` prints.
pub fn Quake.truth(self, shape: Shape) -> Text {
  "E{@number} {catalog.center(shape, shape.cell_at(@index))} {Seconds.units(@origin)}\n"
}

pub data Network { stations: List<Text>, noise: Noise, heard: Percent }

// Returns the quake's lines for a file of arrivals.
pub fn Network.record(
  self,
  edit rng: random.Rng,
  quake: Quake,
  travel_time: fn(Size) -> u32,
) -> Text {
  var lines = ""
  for station, name in @stations {
    // Both are always drawn, so that changing one option doesn't change what the other does.
    is_heard = rng.below(100) < @heard
    error = (rng.normal() * @noise * F64(stencil.ticks_per_second)).round().to_int()
      else panic("the noise is finite")
    if is_heard {
      lines.add(
        "E{quake.number} {name} {Seconds.units(quake.origin + travel_time(station) + error)}\n"
      )
    }
  }

  if lines.is_empty() { "E{quake.number} unheard\n" } else { lines }
}
