// The weather that the caller supplies, hour by hour.

pub const step_minutes = 5
pub const step_seconds = 60 * step_minutes
pub const steps_per_hour = 60 / step_minutes
