// Makes a tune longer or shorter for dance practice, by splicing between bars that sound alike.

import ./src/grid

pub type BadMarks = grid.BadMarks
