// The forecourt's time passes in ticks, and everything that counts them takes their length from
// here. The blender's flows are in millilitres a tick, and saved data and the claims assume 100 ms.

pub const tick_ms = 100

pub const tick_length = 1ms * tick_ms
pub const ticks_per_second = 1_000 / tick_ms
pub const ticks_per_minute = 60 * ticks_per_second
