// The cells of the finding or suggestion that the student is pointing at in a list.
import ./rules/panel { Spot }

pub var cells: List<Spot> = []

pub fn shine_on(spots: [Spot]) { @cells = spots }

pub fn turn_off() { @cells = [] }
