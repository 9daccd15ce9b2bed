part of turning

// This spot of the rosette has the one layer that isn't blank, if any is.
spec fn is_laid(word: Panel, center: Center, whole: Panel, spot: Spot) -> Bool {
  whole.has(spot) and {
    [a, b, c, d] = layers(word, center, spot)
    cell = whole.at(spot)
    not overlap([a, b, c, d])
      and cell.is_blank() == (a.is_blank() and b.is_blank() and c.is_blank() and d.is_blank())
      and shows(cell, a, 0)
      and shows(cell, b, 1)
      and shows(cell, c, 2)
      and shows(cell, d, 3)
  }
}

spec fn shows(cell: Cell, layer: Cell, turns: Quarters) -> Bool {
  layer.is_blank()
    or (cell.looks_like(layer)
      and if layer.stroke is some(source) {
        cell.stroke is some(stroke) and stroke.id == source.id * 4 + turns
      })
}

spec fn is_laid_out(word: Panel, center: Center, whole: Panel) -> Bool {
  whole.width == 2 * reach(word, center) + 1 and whole.height == whole.width and every spot: Spot {
    if whole.has(spot) { is_laid(word, center, whole, spot) }
  }
}

// The spot of the word that each layer comes from.
spec fn source_of(word: Panel, center: Center, spot: Spot, turns: Quarters) -> Spot {
  require 0 <= spot.x < max_side and 0 <= spot.y < max_side

  (dx, dy) = (spot.x - reach(word, center), spot.y - reach(word, center))
  match turns {
    0 => Spot { x: center.x + dx, y: center.y + dy }
    1 => Spot { x: center.x + dy, y: center.y - dx }
    2 => Spot { x: center.x - dx, y: center.y - dy }
    else => Spot { x: center.x - dy, y: center.y + dx }
  }
}

proof fn overlap_is_collision(word: Panel, numbered: Panel, center: Center, spot: Spot) {
  require word.looks_like(numbered) and 0 <= spot.x < max_side and 0 <= spot.y < max_side
  require overlap(layers(numbered, center, spot))
  claim copies_collide(word, center)

  layers_collide(word, center, spot, 0, 1)
  layers_collide(word, center, spot, 0, 2)
  layers_collide(word, center, spot, 0, 3)
  layers_collide(word, center, spot, 1, 2)
  layers_collide(word, center, spot, 1, 3)
  layers_collide(word, center, spot, 2, 3)
}

proof fn layers_collide(word: Panel, center: Center, spot: Spot, lower: Quarters, upper: Quarters) {
  require 0 <= spot.x < max_side and 0 <= spot.y < max_side and lower < upper
  claim word.at(source_of(word, center, spot, lower)).is_blank()
    or word.at(source_of(word, center, spot, upper)).is_blank()
    or copies_collide(word, center)
}

proof fn copies_are_whole(word: Panel, numbered: Panel, center: Center, whole: Panel) {
  require strokes.is_same_lettering(word, numbered) and strokes.are_whole(numbered)
  require is_laid_out(numbered, center, whole)
  claim has_four_copies(word, center, whole)
  claim keeps_copies_apart(word, center, whole)
  claim not copies_collide(word, center)

  prove every spot: Spot {
    every turns: Quarters {
      if word.has(spot) {
        shows(whole.at(landing(center, whole.width / 2, spot, turns)), numbered.at(spot), turns)
      }
    }
  } by {
    cell_lands(numbered, center, whole, spot, turns)
  }

  prove every a: Spot {
    every b: Spot {
      every turns: Quarters {
        if not word.at(a).is_blank() and not word.at(b).is_blank() and turns > 0 {
          landing(center, 0, a, 0) != landing(center, 0, b, turns)
        }
      }
    }
  } by {
    cells_miss(numbered, center, whole, a, b, turns)
  }
}

proof fn cell_lands(word: Panel, center: Center, whole: Panel, spot: Spot, turns: Quarters) {
  require is_laid_out(word, center, whole) and word.has(spot)
  claim shows(whole.at(landing(center, whole.width / 2, spot, turns)), word.at(spot), turns)
}

proof fn cells_miss(word: Panel, center: Center, whole: Panel, a: Spot, b: Spot, turns: Quarters) {
  require is_laid_out(word, center, whole) and turns > 0
  require not word.at(a).is_blank() and not word.at(b).is_blank()
  claim landing(center, 0, a, 0) != landing(center, 0, b, turns)

  prove is_laid(word, center, whole, landing(center, whole.width / 2, a, 0))
}

proof fn copies_are_all(word: Panel, numbered: Panel, center: Center, whole: Panel) {
  require word.looks_like(numbered) and is_laid_out(numbered, center, whole)
  claim has_only_copies(word, center, whole)

  middle = whole.width / 2
  prove every spot: Spot {
    if not whole.at(spot).is_blank() { is_in_a_copy(word, center, middle, spot) }
  } by {
    layer_is_copy(word, center, spot, 0)
    layer_is_copy(word, center, spot, 1)
    layer_is_copy(word, center, spot, 2)
    layer_is_copy(word, center, spot, 3)
  }
}

proof fn layer_is_copy(word: Panel, center: Center, spot: Spot, turns: Quarters) {
  require 0 <= spot.x < max_side and 0 <= spot.y < max_side and reach(word, center) < max_side
  claim word.at(source_of(word, center, spot, turns)).is_blank()
    or is_in_a_copy(word, center, reach(word, center), spot)
}

proof fn copies_are_alike(word: Panel, center: Center, whole: Panel) {
  require strokes.are_whole(word) and is_laid_out(word, center, whole)
  claim has_alike_copies(whole)

  prove every spot: Spot {
    if whole.has(spot) {
      whole.at(turned_spot(whole, spot)).looks_like(whole.at(spot))
    }
  } by {
    layers_go_round(word, center, whole, spot)
  }

  prove every a: Spot {
    every b: Spot {
      if whole.is_one_stroke(a, b) {
        whole.at(turned_spot(whole, a)).stroke == whole.at(turned_spot(whole, b)).stroke
      }
    }
  } by {
    stroke_is_even(word, center, whole, a, b)
  }
}

proof fn stroke_is_even(word: Panel, center: Center, whole: Panel, a: Spot, b: Spot) {
  require strokes.are_whole(word) and whole.is_one_stroke(a, b)
  require is_laid(word, center, whole, a) and is_laid(word, center, whole, b)
  claim whole.at(a).stroke == whole.at(b).stroke

  turns = (whole.at(a).stroke?.id else 0).floor_mod(4)
  prove word.is_one_stroke(source_of(word, center, a, turns), source_of(word, center, b, turns))
}

// A quarter turn on, the same layers lie in another order, and at most one of them isn't blank.
proof fn layers_go_round(word: Panel, center: Center, whole: Panel, spot: Spot) {
  require is_laid_out(word, center, whole) and whole.has(spot)
  claim whole.at(turned_spot(whole, spot)).looks_like(whole.at(spot))
  claim if whole.at(spot).stroke is some(stroke) {
    whole.at(turned_spot(whole, spot)).stroke is some(next)
      and next.id == stroke.id + if stroke.id.floor_mod(4) == 3 { -3 } else { 1 }
  }

  // Each layer moves up by one, and the last becomes the first.
  [a, b, c, d] = layers(word, center, spot)
  prove layers(word, center, turned_spot(whole, spot)) == [d, a, b, c]
}

proof fn stroke_turns(panel: Panel, a: Spot, b: Spot) {
  require has_alike_copies(panel) and panel.has(a) and panel.has(b)
  claim if panel.is_one_stroke(a, b) {
    panel.is_one_stroke(turned_spot(panel, a), turned_spot(panel, b))
      and panel.at(a).stroke == panel.at(b).stroke
  }
}
