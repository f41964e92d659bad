// How much room floats need for their rounding, and which floats to use.

// An operation is never off by more than this share of its result.
pub inline fn rounding<F: Float + Ordered>() -> F { F.epsilon() / 2.0 }

// Rounding changes a few sums of `count` terms, and what's worked out from them, by less than this
// share of the sum of the terms' sizes.
pub inline fn allowance<F: Float + Ordered>(count: Size) -> F { 4.0 * F(count + 8) * rounding<F>() }

// F32s will do while a bad clock adds less room than this share of the longest travel time. In a
// grid that's some hundreds of cells wide, that's about a tenth of the time to cross a cell, so it
// lets few more cells through. It only affects speed, and needn't be exact.
const harmless_room = 1.0 / 4096.0

// F32s are twice as quick. But the room that they need grows with the latest pick, so with a clock
// that's far off, it would hide the differences between cells and rule none out. The choice never
// changes an answer.
//
// `longest` is the longest travel time to any one cell. Good picks are no more than twice that
// apart.
pub inline fn needs_f64(count: Size, latest: u32, longest: F64) -> Bool {
  (F64(latest) - 2.0 * longest) * F64(allowance<F32>(count)) > longest * harmless_room
}
