// The game moves in ticks, and the physics takes many small steps for each of them.
pub const ticks_a_second = 60
pub const tick_time = 1.0 / F64(ticks_a_second)
pub const steps_a_tick = 40
