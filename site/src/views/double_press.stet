// Keeps the second half of a double click or tap off the grid.
