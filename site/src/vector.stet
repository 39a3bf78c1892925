// A point or a direction in the scene, in which y grows downward.
pub data Vector { x: F64 = 0.0, y: F64 = 0.0 }
