// What the text files have in common: a record on each line, with spaces between its fields. Blank
// lines are skipped, and so is anything after a #.
import io
import ./grid { Shape }

// Input that can't be used, and why, in words for the user.
pub data Invalid { message: Text }

const byte_order_mark = "\u{feff}"

pub fn read(path: Path) -> Text {
  text = io.read(path).into_text() else fail Invalid { message: "it isn't UTF-8 text" }

  // A number that's cut short still looks like a number.
  last_line = text.cut_last('\n').1 else text
  if not without_marks(last_line.cut_last('\r').1 else last_line).is_empty() {
    fail Invalid { message: "its last line has no line ending, so it may be cut short" }
  }

  text
}

pub fn each_record(text: Str, handle: fn([Str]) fails Invalid) {
  var fields = List<Str>(), line_number = 0
  for piece in text.split('\n') {
    for line in piece.trim_suffix("\r").split('\r') {
      line_number += 1
      fields.clear()
      for field in without_marks(line).cut('#').0.words() { fields.push(field) }
      if fields.is_empty() { continue }
      handle(fields) catch e { fail Invalid { message: "line {line_number}: {e.message}" } }
    }
  }
}

// Where files were joined, any line may have been the first of one, and have come after any number
// that had only their mark.
inline fn without_marks(line: Str) -> Str {
  var rest = line
  while rest.strip_prefix(byte_order_mark) is some(after) { rest = after }
  rest
}

pub fn whole_number(field: Str, what: Str, low: Int, high: Int) -> Int {
  claim if succeeds { low <= result <= high }

  if field.to_int() is some(number) and low <= number <= high { return number }
  fail Invalid { message: "{what} must be a whole number from {low} to {high}, not {field}" }
}

pub fn shape(nx: Str, ny: Str, nz: Str, spacing: Str) -> Shape {
  Shape {
    nx: whole_number(nx, "a count of cells", 1, grid.max_side),
    ny: whole_number(ny, "a count of cells", 1, grid.max_side),
    nz: whole_number(nz, "a count of cells", 1, grid.max_side),
    spacing: whole_number(spacing, "the spacing", 1, grid.max_spacing),
  }
}

test "comments, blank lines and line endings are left out" {
  var seen = List<Text>()
  each_record("\u{feff}a  b\r\n\n # c\n\td#e", fields => seen.push(fields.join("+")))
  expect seen == ["a+b", "d"]
}
