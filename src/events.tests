import random
import unicode
import ./samples

const names: List<Text> = ["A", "B"]

fn refusal(text: Str) -> Text {
  _ = parse(text, names) catch e { return e.message }
  "accepted"
}

test "arrivals are gathered by event, and count from the earliest" {
  events = parse("two B 1.5\nquiet unheard\none A 7\ntwo A -0.25\ntwo unheard", names)
  expect events.map(event => event.name) == ["two", "quiet", "one"]
  expect events[0].first_time() == -25_000
  expect events[0].picks() == [Pick { station: 1, time: 175_000 }, Pick { station: 0, time: 0 }]
  expect events[1].arrivals.is_empty()
}

// The proofs start from the parsed events, so they'd all allow an arrival to be lost or misfiled.
test "in any order of lines, each event gets just its own arrivals" (seed: u32) {
  var rng = random.new(seed), lines = List<(Text, Arrival?)>()
  stations = List.filled_by(12, station => "S{station}")
  for name in ["E1", "E10", "e1", "S1"] {
    for _ in 0..rng.below(3) { lines.push((name, none)) }
    for station in 0..rng.below(13) {
      lines.push((name, Arrival { station, time: rng.below(2_000_000) - 1_000_000 }))
    }
  }

  rng.shuffle(edit lines)
  text = lines.map(((name, heard)) => match heard {
    some(arrival) => "{name} S{arrival.station} {Seconds.units(arrival.time)}\n"
    none => "{name} unheard\n"
  })

  events = parse(text.join(""), stations)
  expect events.map(event => event.name) == Set.of(lines.map(line => line.0)).keys()
  for event in events {
    expect event.arrivals == lines.filter(line => line.0 == event.name).filter_map(line => line.1)
  }
}

test "a repeat is passed over, however it's written" {
  repeat = each(
    "e A 11.811",
    " e\tA   11.81100  # checked",
    "\u{feff}e A +011.811\r",
    "e A 11811e-3",
    "e A 11.811004",
    "e A 11.810996",
  )
  expect parse("e A 11.811\n{repeat}\nf A 11.811\ne B 11.811\n{repeat}\n", names)
    == parse("e A 11.811\nf A 11.811\ne B 11.811\n", names)
}

test "wherever repeats come, the events are those of the file without them" (seed: u32) {
  var rng = random.new(seed), lines = List<Text>(), joined = ""
  stations = List.filled_by(2 * scanned_count, station => "S{station}")
  for name, count in Map.of_pairs([("few", 3), ("some", scanned_count), ("all", stations.size)]) {
    for station in 0..count { lines.push("{name} S{station} {rng.below(5) - 2}\n") }
  }

  rng.shuffle(edit lines)
  for i, line in lines {
    joined.add(line)
    for _ in 0..rng.below(3) { joined.add(lines[rng.below(i + 1)]) }
  }

  expect parse(joined, stations) == parse(lines.join(""), stations)
}

test "at any of an event's stations, a time that's a tick off isn't a repeat" {
  stations = List.filled_by(scanned_count + 3, station => "S{station}")
  text = List.filled_by(stations.size, station => "e S{station} {station}\n").join("")
  for station in 0..stations.size {
    for off in [-1, 1] {
      other = "e S{station} {Seconds.units(station * stencil.ticks_per_second + off)}\n"
      expect parse(text + text + other, stations) fails Invalid {
        message: "line 135: e already has an arrival at this station, at a different time",
      }
    }
  }
}

test "a line is an arrival, says that an event is unheard, or is refused" {
  words = ["", "one", "B", "2", "unheard", "Unheard"]
  separator = each(" ", "\t", ",", ", ", ";", "|", ":", "")
  for number in 0..words.size.pow(4) {
    chosen = List.filled_by(4, i => words[number / words.size.pow(i) % words.size])
    line = chosen.filter(word => word != "").join(separator)
    text = "one A 1\n{line}\n"
    (name, stations) = match line.words().list() {
      [] => ("one", List<Size>())
      [event, "unheard"] => (event, List<Size>())
      [event, "B", "2"] => (event, List<Size>.filled(1, 1))
      else => {
        expect refusal(text).starts_with("line 2: ")
        continue
      }
    }

    expect parse(text, names).map(event => (event.name, event.arrivals.map(each => each.station)))
      == if name == "one" { [("one", [0] + stations)] } else { [("one", [0]), (name, stations)] }
  }
}

test "a station may be called unheard" {
  expect parse("one unheard 1\n", ["unheard"])[0].arrivals
    == [Arrival { station: 0, time: 100_000 }]
}

test "a comment that ends in a carriage return doesn't hide the next arrival" {
  expect parse("one A 1\n# by hand\rone B 2\n", names).map(event => event.arrivals.size) == [2]
}

test "joining files that have byte order marks doesn't split an event" {
  expect parse("\u{feff}one A 1\n\u{feff}one B 2\n", names).map(event => event.arrivals.size) == [2]
}

test "an arrival with no-break spaces or zeroed bytes isn't taken for another event" {
  expect refusal("one A 1\none\u{a0}B\u{a0}2\n")
    == "line 2: expected EVENT STATION SECONDS or EVENT unheard"
  expect refusal("one A 1\none\u{a0} unheard\n")
    == "line 2: an event's name can't have the invisible character U+00A0"
  expect refusal("one A 1\n\0\0\0one B 2\n")
    == "line 2: an event's name can't have the invisible character U+0000"
}

test "whatever invisible character is in an arrival's line, it's counted or refused" {
  for c in chars_where(c => is_unseen(c) and c is not '\n' | '\r') {
    for line in ["{c}one B 2", " {c}one B 2", "o{c}ne B 2", "one{c} B 2", "one{c}B{c}2"] {
      events = parse("one A 1\n{line}\n", names) catch _ { continue }
      expect events.map(event => event.arrivals.size) == [2]
    }
  }
}

test "an event's name can have any other character" {
  var name = ""
  for c in chars_where(c => not is_unseen(c) and c != '#') { name.push_char(c) }
  expect parse("{name} A 1\n", names).map(event => event.name) == [name]
}

fn chars_where(is_wanted: fn(Char) -> Bool) -> List<Char> {
  List.filled_by(0x110000, code => u32(code)).filter_map(code => Char.of(code)).filter(is_wanted)
}

fn is_unseen(c: Char) -> Bool {
  unicode.category(c) is :space_separator | :line_separator | :paragraph_separator | :control
    or unicode.is_default_ignorable(c)
}

test "an arrival is refused just when it clashes with an earlier one" (seed: u32) {
  var rng = random.new(seed), event = Event.new("e")
  start = rng.below(20) * stencil.unreached - 10 * stencil.unreached
  for _ in 0..400 {
    time = start + rng.below(3) * (stencil.unreached / 2) + rng.below(2)
    arrival = Arrival { station: rng.below(300), time }
    clashes = event.arrivals.any(other => {
      (other.station == arrival.station and other.time != time)
        or (other.time - time).abs() >= stencil.unreached
    })

    if clashes { expect event.add(arrival) fails Invalid { .. } } else { event.add(arrival) }
  }

  expect event.arrivals.size > scanned_count
  expect event.arrivals.map(arrival => arrival.time).min() == event.first_time()
}

test "a time is rounded to the nearest tick" {
  expect parse_time("12.340000000000002") == 1_234_000
  expect parse_time("0.000016") == 2
  expect parse_time("9999999999.99999") == 999_999_999_999_999
}

test "a time goes to the nearest tick however it's written, and a half away from 0" (seed: u32) {
  var rng = random.new(seed)
  for size in 0..=15 {
    (text, nearest) = samples.any_spelling(edit rng, rng.below(Int(10).pow(size)))
    expect [text, "+{text}", "-{text}"].map(each => parse_time(each))
      == [nearest, nearest, -nearest]
  }
}

test "a time is accepted just if it's a number whose nearest tick is in range" {
  signs = "+-.eE02"
  for number in 0..(signs.size + 1).pow(5) {
    var text = ""
    for i in 0..5 {
      if signs.get(number / (signs.size + 1).pow(i) % (signs.size + 1)) is some(c) { text.push(c) }
    }

    // A float is near enough for these, which have no halves.
    if text.to_float() is some(seconds) and seconds.abs() <= 1e10 {
      expect F64(parse_time(text)) == (seconds * 1e5).round()
    } else {
      expect parse_time(text) fails Invalid { .. }
    }
  }

  (zeros, huge) = ("0".repeat(5000), "9".repeat(40))
  for text in ["0e{huge}", "1e-{huge}", "0.{zeros}1", "-{zeros}"] { expect parse_time(text) == 0 }
  for text in ["1e{zeros}3", "1{zeros}e-4997", ".{zeros}1e5004"] {
    expect parse_time(text) == 100_000_000
  }

  expect parse_time("-10000000000.00000499999") == -1_000_000_000_000_000
  for text in ["10000000000.000005", "-10000000000.000005", "1e{huge}", huge] {
    expect parse_time(text) fails Invalid { .. }
  }
}

test "a time that's printed reads back the same" (time: Instant) {
  expect parse_time("{Seconds.units(time)}") == time
}

test "each mistake is named" {
  for line in ["e", "e A", "e UNHEARD", "e A 1 unheard"] {
    expect refusal(line) == "line 1: expected EVENT STATION SECONDS or EVENT unheard"
  }

  expect refusal("e C 1") == "line 1: there's no station C"
  expect refusal("e A 1\ne A 1.00001")
    == "line 2: e already has an arrival at this station, at a different time"
  expect refusal("e A 1\ne B 20000.99999") == "accepted"
  expect refusal("e A 1\ne B 20001")
    == "line 2: e has arrivals that are 20000 seconds or more apart"
  time = each("nan", "inf", "1e11", "-1e11", "1,5")
  expect refusal("e A {time}")
    == "line 1: a time must be seconds from -10000000000 to 10000000000, not {time}"
}
