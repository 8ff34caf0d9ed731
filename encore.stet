// Makes a tune longer or shorter for dance practice, by splicing between bars that sound alike.

import ./src/grid
import ./src/route

pub type BadMarks = grid.BadMarks
pub type Jump = route.Jump
pub type Piece = route.Piece
pub type Route = route.Route
pub type BadBuffer = route.BadBuffer
