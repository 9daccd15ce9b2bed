// Finds the cell that a pointer means.
