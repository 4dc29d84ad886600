// What a collision is.
import ../frame { Place }

// Two panels, and a stretch of the line along which they cut each other.
pub data Crossing { first: Int, second: Int, from: Place, to: Place }
