// Where the stage is watched from, and where its cells appear from there.
//
// The stage is seen in slices, each one cell deep. The deeper a slice is, the further it's shifted.

pub const max_slant = 100

// Cells to the right, or up, for every 100 out from the stage.
pub type Slant = Int where -max_slant <= it <= max_slant

pub data Viewpoint { right: Slant, up: Slant }
pub data Seat { name: Text, viewpoint: Viewpoint }

pub const straight_on = Viewpoint { right: 0, up: 0 }
