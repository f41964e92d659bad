// The files that hold grids. Each has one line of text, and then little-endian numbers in the
// grid's order.
//
//     quake-speeds NX NY NZ SPACING    and then a u16 for each cell
import io
import ./grid { Rock, Shape }

const speeds_tag = "quake-speeds"

// Numbers are converted this many at a time, so that their bytes stay in the cache.
const piece_size = 1 << 16

pub fn save_rock(path: Path, rock: Rock) {
  io.save_or_print(path, add => {
    add("{speeds_tag} {shape_fields(rock.shape)}\n")
    for piece in rock.speeds.chunks(piece_size) {
      var bytes = List<u8>()
      bytes.put_le16s(piece, speed => speed)
      add(bytes)
    }
  })
}

fn shape_fields(shape: Shape) -> Text { "{shape.nx} {shape.ny} {shape.nz} {shape.spacing}" }
