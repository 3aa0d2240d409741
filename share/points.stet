// How a game is scored.
pub const points_per_right_guess = 1
pub const points_per_size_passed = 3
