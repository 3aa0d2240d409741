// A black and white picture on a square grid.

// How many squares there are along each side. An icon shrinks through these sizes in turn.
pub type Side = Int where it is 20 | 16 | 12 | 10 | 8, "Choose one of the sizes that are offered."
