// A part of the sheet, as a set of one grid's cells. It doesn't know how those are laid out, so
// whatever depends on that is in square_grid.stet or wheel.stet.

pub data Region { cells: List<Bool> }

pub fn Region.has(self, cell: Int) -> Bool { @cells[cell] }
