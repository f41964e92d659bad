// The recorded arrivals. Each line is EVENT STATION SECONDS, in any order, or EVENT unheard to name
// one that no station may have heard. An arrival that's repeated counts once.
import decimal
import unicode
import ./misfit { Pick }
import ./records { Invalid }
import ./stencil

// Its unit is the tick.
pub type Seconds = Decimal(5)

// As a Unix time, it's 317 years either side of 1970.
const max_seconds = 10_000_000_000

pub type Instant = Int where it.abs() <= max_seconds * stencil.ticks_per_second
pub data Arrival { station: Size, time: Instant }

// An event's first few arrivals are quicker to look through than a map, and most have no more.
const scanned_count = 64

pub type Event {
  pub name: Text,
  pub readonly arrivals: List<Arrival> = [],
  later_times: Map<Size, Instant> = Map(),  // Of the arrivals after those, by station.

  // The least and the greatest of the arrivals' times, if there are any.
  earliest: Instant = 0,
  latest: Instant = 0,
}
  // No station counts twice toward the number that heard an event.
  claim every i in 0..@arrivals.size {
    every j in 0..i { @arrivals[i].station != @arrivals[j].station }
  }
  claim every i in scanned_count..@arrivals.size {
    @later_times.get(@arrivals[i].station) == @arrivals[i].time
  }
  claim every station: Size {
    if @later_times.get(station) is some(time) { @arrivals.has(Arrival { station, time }) }
  }

pub fn Event.new(take name: Text) -> Event {
  // Such a name would look like another event's, or like a whole line of that event's arrivals.
  for c in name.chars {
    if c.is_space() or unicode.category(c) is :control or unicode.is_default_ignorable(c) {
      code = Int(c).hex(4).upper_ascii()
      fail Invalid { message: "an event's name can't have the invisible character U+{code}" }
    }
  }

  Event { name }
}

pub fn Event.add(edit self, arrival: Arrival) {
  // A repeat is never refused, and changes nothing.
  claim if (old @arrivals).has(arrival) { succeeds and self == old self }

  // Any other arrival is either refused or counted.
  claim if not (old @arrivals).has(arrival) {
    @arrivals == if succeeds { old @arrivals + [arrival] } else { old @arrivals }
  }

  // No pick is lost unnoticed: one that's accepted is there, with its own time.
  claim if succeeds { @arrivals.has(arrival) }

  if @time_at(arrival.station) is some(time) {
    if time == arrival.time { return }
    fail Invalid { message: "{@name} already has an arrival at this station, at a different time" }
  }

  if @arrivals.is_empty() { (@earliest, @latest) = (arrival.time, arrival.time) }
  (earliest, latest) = (min(@earliest, arrival.time), max(@latest, arrival.time))

  // No travel time is that long, so these are two events with one name.
  if latest - earliest >= stencil.unreached {
    fail Invalid { message: "{@name} has arrivals that are 20000 seconds or more apart" }
  }

  (@earliest, @latest) = (earliest, latest)
  if @arrivals.size >= scanned_count { @later_times[arrival.station] = arrival.time }
  @arrivals.push(arrival)
}

fn Event.time_at(self, station: Size) -> Instant? {
  for arrival in @arrivals.first_items(scanned_count) {
    if arrival.station == station { return arrival.time }
  }

  @later_times.get(station)
}

// Returns the event as it would be if these stations hadn't heard it.
pub fn Event.without(self, stations: [Size]) -> Event {
  claim result.name == @name
  claim result.arrivals == @arrivals.filter(arrival => not stations.has(arrival.station))

  var rest = Event { name: @name }
  for arrival in @arrivals {
    if not stations.has(arrival.station) {
      rest.add(arrival) catch _ { panic("an event's arrivals were all accepted once") }
    }
  }

  rest
}

pub fn Event.first_time(self) -> Int {
  require not @arrivals.is_empty()

  @earliest
}

pub fn Event.picks(self) -> List<Pick> {
  claim result.size == @arrivals.size
  claim every i, pick in result {
    pick.station == @arrivals[i].station
      and pick.time - result[0].time == @arrivals[i].time - @arrivals[0].time
  }

  first = @first_time()
  @arrivals.map(arrival => Pick { station: u32(arrival.station), time: u32(arrival.time - first) })
}

// Returns the events in the order that they're first named.
pub fn parse(text: Str, station_names: [Text]) -> List<Event> {
  var stations = Map<Text, Size>(), positions = Map<Text, Size>(), events = List<Event>()
  for station, name in station_names { stations[name] = station }
  var position: Size = 0
  records.each_record(text, fields => {
    if fields is not [_, _, _] | [_, "unheard"] {
      fail Invalid { message: "expected EVENT STATION SECONDS or EVENT unheard" }
    }

    // An event's lines are usually together.
    if events.is_empty() or events[position].name != fields[0] {
      position = positions.get_or_insert(fields[0], events.size)
      if position == events.size { events.push(Event.new(fields[0])) }
    }

    if fields is [_, name, seconds] {
      station = stations.get(name) else fail Invalid { message: "there's no station {name}" }
      events[position].add(Arrival { station, time: parse_time(seconds) })
    }
  })

  events
}

fn parse_time(field: Str) -> Instant {
  nearest_tick(field) else fail Invalid {
    message: "a time must be seconds from -{max_seconds} to {max_seconds}, not {field}",
  }
}

// Rounds seconds by their digits, since a float would round them twice. A half goes away from 0.
pub fn nearest_tick(seconds: Str) -> Instant? {
  number = try decimal.split(seconds)

  // So many digits come before the point, once the number is in ticks.
  whole_count = number.whole.size + number.exponent + Seconds.places
  var ticks: Instant = 0
  for i in 0..whole_count {
    if ticks == 0 and i >= seconds.size { break }  // Only zeros are left, and there may be many.
    ticks = try Instant.of(10 * ticks + digit_at(number, i))
  }

  if digit_at(number, whole_count) >= 5 { ticks = try Instant.of(ticks + 1) }
  if number.is_negative { -ticks } else { ticks }
}

// Counts from the first digit that's written. Those before it and after the last are 0.
inline fn digit_at(number: decimal.Written, i: Int) -> Int {
  Int(number.whole.get(i) else number.fraction.get(i - number.whole.size) else '0') - '0'
}
