// Counts the small connected shapes in a network.

pub module
