// The files that hold grids. Each has one line of text, and then little-endian numbers in the
// grid's order.
//
//     quake-speeds NX NY NZ SPACING           and then a u16 for each cell
//     quake-times NX NY NZ SPACING NAME...    and then, for each station, a u32 for each cell
import cores
import io
import ./blocks
import ./chart { Chart }
import ./grid { Rock, Shape }
import ./medium { Slab }
import ./readings
import ./records { Invalid }
import ./sifting { Inquiry }
import ./watched_file { WatchedFile }
import ./zeros { Zeros }

const speeds_tag = "quake-speeds"
const times_tag = "quake-times"

// Numbers are converted this many at a time, so that their bytes stay in the cache.
const piece_size = 1 << 16

pub fn save_rock(path: Path, rock: Rock) {
  io.save_or_print(path, add => {
    add("{speeds_tag} {shape_fields(rock.shape)}\n")
    for piece in rock.speeds.chunks(piece_size) {
      var bytes = List<u8>()
      bytes.put_le16s(piece, speed => speed)
      add(bytes)
    }
  })
}

pub fn read_rock(path: Path) -> (Shape, List<Slab>) {
  source = WatchedFile.open(path)
  source.unchanged_during(() => read_slabs(source.file))
}

// The speeds are never in memory all at once.
fn read_slabs(file: io.File) -> (Shape, List<Slab>) {
  header = read_header(file, speeds_tag)
  if not header.names.is_empty() {
    fail Invalid { message: "its first line has too many fields" }
  }

  check_size(file, header, 1, 2)
  shape = header.shape
  area = shape.nx * shape.ny
  slabs = cores.map(List.filled_by(shape.nz.ceil_div(blocks.side), i => i * blocks.side), top => {
    var speeds = List<u16>()
    count = min(blocks.side, shape.nz - top) * area
    speeds.reserve_exact(count)
    each_piece(
      file,
      header.size + 2 * top * area,
      count,
      2,
      bytes => add_speeds(bytes, edit speeds),
    )
    Slab.new(shape, top, speeds)
  })

  (shape, slabs)
}

simd fn add_speeds(bytes: [u8], edit speeds: List<u16>) {
  piece = bytes.load_le16s(speed => speed)
  if piece.has(0) { fail Invalid { message: "a cell's speed is 0" } }
  speeds.extend(piece)
}

pub fn times_header(shape: Shape, names: [Text]) -> Text {
  "{times_tag} {shape_fields(shape)} {names.join(" ")}\n"
}

pub type TimesFile {
  source: WatchedFile,
  header_size: Int,
  pub readonly shape: Shape,
  pub readonly stations: List<Text>,
}

pub fn TimesFile.open(path: Path) -> TimesFile {
  source = WatchedFile.open(path)
  header = source.unchanged_during(() => read_times_header(source.file))
  TimesFile { source, header_size: header.size, shape: header.shape, stations: header.names }
}

fn read_times_header(file: io.File) -> Header {
  header = read_header(file, times_tag)
  if header.names.is_empty() { fail Invalid { message: "it has no stations" } }
  if Set.of(header.names).size < header.names.size {
    fail Invalid { message: "it lists a station twice" }
  }

  check_size(file, header, header.names.size, 4)
  header
}

// Returns a station's times for `count` cells, starting at the index `first`, and their zeros.
fn TimesFile.read(self, station: Size, first: Size, count: Size) -> (List<u32>, Zeros) {
  require station < @stations.size, first + count <= @shape.cell_count()

  var times = List<u32>(), found = Zeros.nowhere
  times.reserve_exact(count)
  at = @header_size + 4 * (station * @shape.cell_count() + first)
  each_piece(@source.file, at, count, 4, bytes => {
    piece = bytes.load_le32s(time => time)
    var latest: u32 = 0
    for time in piece { latest = max(latest, time) }
    readings.check_range(latest)
    found = zeros.joined(found, Zeros.find(first + times.size, bytes))
    times.extend(piece)
  })

  (times, found)
}

// Returns, for each station, its times for the cells at these indexes.
pub fn TimesFile.read_cells(self, indexes: [Size]) -> List<List<u32>> {
  @unchanged_during(() => {
    grids = cores.map(List.filled_by(@stations.size, station => station), station => {
      (times, found) = @read(station, 0, @shape.cell_count())
      (indexes.map(index => times[index]), found)
    })

    zeros.check(@stations, grids.map(each => each.1))

    // Mapping would copy them.
    var cells = List<List<u32>>()
    for (times, _) in take grids { cells.push(times) }
    cells
  })
}

pub fn TimesFile.read_chart(self) -> Chart {
  chart = Chart.new(
    @shape,
    @stations.size,
    (station, first, edit bytes) => @read_bytes(station, first, edit bytes),
  )
  zeros.check(@stations, chart.station_zeros)
  chart
}

pub fn TimesFile.sift<I: Inquiry>(self, chart: Chart, inquiries: [I?]) -> List<I.Finding?> {
  sifting.sift(
    chart,
    inquiries,
    (station, first, edit bytes) => @read_bytes(station, first, edit bytes),
  )
}

// Fails if the file has changed since it was opened. Each reading of it relies on what the earlier
// ones found, starting with its header.
pub fn TimesFile.unchanged_during<T: Owned, E>(self, work: fn() -> T fails E | io.Error) -> T {
  @source.unchanged_during(work)
}

// This is the `ReadTimes` of a file.
fn TimesFile.read_bytes(self, station: Size, first: Size, edit bytes: [u8]) {
  at = @header_size + 4 * (station * @shape.cell_count() + first)
  if @source.file.read_at(at, edit bytes) < bytes.size { fail cut_short() }
}

fn shape_fields(shape: Shape) -> Text { "{shape.nx} {shape.ny} {shape.nz} {shape.spacing}" }

type Header { shape: Shape, names: List<Text>, size: Int }

fn read_header(file: io.File, tag: Str) -> Header {
  // The tag is checked first, since another kind of file may have no line ending at all.
  if file.read_exact(0, tag.size + 1) != concat([tag, " "]) {
    fail Invalid { message: "it isn't a {tag} file" }
  }

  var reader = file.reader()
  line = reader.read_until('\n') else fail cut_short()
  text = line.utf8() else fail Invalid { message: "its first line isn't UTF-8" }
  fields = text.words().list()
  [_, nx, ny, nz, spacing, ..] = fields
    else fail Invalid { message: "its first line is incomplete" }
  Header {
    shape: records.shape(nx, ny, nz, spacing),
    names: fields[5..].map(name => copy name),
    size: line.size + 1,
  }
}

// This comes before any memory is set aside, so a damaged header can't ask for more than the file
// has.
fn check_size(file: io.File, header: Header, grid_count: Int, width: Int) {
  expected = header.size + i128(header.shape.cell_count()) * grid_count * width
  actual = file.size()
  if actual != expected {
    fail Invalid { message: "it has {actual} bytes, but its first line calls for {expected}" }
  }
}

// Reads `count` numbers of `width` bytes each.
fn each_piece(file: io.File, at: Int, count: Int, width: Int, visit: fn([u8]) fails Invalid) {
  for first in 0..count by piece_size {
    size = min(piece_size, count - first) * width
    visit(file.read_exact(at + first * width, size) else fail cut_short())
  }
}

fn cut_short() -> Invalid { Invalid { message: "it's cut short" } }
