// Conversions between the rules' whole numbers and the units that people use.
import ./heat { Rate, degree, whole }

pub const ticks_per_second = 120

// A watt, as heat in each tick. The bird warms and cools far faster than a real one, so that nobody
// has to wait.
pub const watt = 50_000
pub const joule = watt * ticks_per_second

pub fn celsius(temperature: Int) -> F64 { F64(temperature) / F64(degree) }

pub fn watts(heat_per_tick: Int) -> F64 { F64(heat_per_tick) / F64(watt) }

// The Rate that would pass on this many times a difference in temperature in a second.
pub fn rate(per_second: F64) -> Rate {
  (per_second * F64(whole) / F64(ticks_per_second)).round().to_int_clamped(0, whole / 2)
}

// The reverse of `rate`, which also suits a Flow.
pub fn per_second(share: Int) -> F64 { F64(share) * F64(ticks_per_second) / F64(whole) }
