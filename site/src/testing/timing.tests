// How long to wait for each part of a throw. A page shows a change at the first frame after it.

// A held key reaches the hardest pull in 1,100 ms.
pub const full_wind_up = 1500ms

// A tap on a key lands within 776 ms up to square 8, within 1,470 ms until the burial, and in
// 2,244 ms from then on.
pub const early_tap_flight = 800ms
pub const daytime_tap_flight = 1500ms
pub const buried_tap_flight = 2500ms

// The hardest throw from a buried square splits at 656 ms, begins to fall after 4,756, and lands at
// 5,412. `begin_look` makes that throw, with frames this long, and stops at the first after the
// split.
pub const look_frame = 250ms
pub const until_overhead = 750ms

// These run from there to a later frame of the same throw.
pub const until_late_in_look = 4500ms - until_overhead
pub const until_falling = 5000ms - until_overhead
pub const until_about_to_land = 5250ms - until_overhead
pub const until_landed = 5750ms - until_overhead
