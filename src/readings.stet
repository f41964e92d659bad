// How the search gets at the stations' times, which are never all in memory.
import ./records { Invalid }
import ./stencil

// Fills `bytes` with a station's times as they are in the file, from the cell at the index `first`
// on. It doesn't check them.
pub type ReadTimes<E> = concurrent fn(station: Size, first: Size, edit bytes: [u8]) fails E

// Takes the latest of some times that were read.
pub fn check_range(latest: u32) {
  if latest >= stencil.unreached {
    fail Invalid { message: "it has a time that's out of range" }
  }
}
