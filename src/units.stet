// The numbers that budgets and forecasts are written in.

// Whole requests per second.
pub type Rate = Int where it >= 0

pub type Weight = Int where it >= 1
