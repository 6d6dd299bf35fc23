// What the moving parts of the rules have in common.

pub const ticks_per_second = 500

// In millimeters a second, each second.
pub const gravity = 9810
