part of loops

// The patch has all the gaps of the panel that are connected to its first one.
spec fn is_gap_patch(panel: Panel, patch: [Spot]) -> Bool {
  patch.size > 0 and are_connected(patch) and every gap in patch {
    not panel.is_ink(gap) and every other: Spot {
      if gap.meets(other, :side_or_corner) and panel.has(other) and not panel.is_ink(other) {
        patch.has(other)
      }
    }
  }
}

proof fn patch_is_shut_in(panel: Panel, gaps: [Spot], patch: [Spot], spot: Spot) {
  require is_gap_patch(panel, patch) and are_shut_in(panel, gaps)
  require gaps.has(spot) and patch.has(spot)
  claim are_shut_in(panel, patch)

  prove every i in 0..patch.size { gaps.has(patch[i]) == gaps.has(patch[0]) } by {
    follows_first(panel, gaps, patch, i)
  }
}

// A patch can't be partly among gaps that are shut in.
proof fn follows_first(panel: Panel, gaps: [Spot], patch: [Spot], i: Int) {
  require is_gap_patch(panel, patch) and are_shut_in(panel, gaps) and 0 <= i < patch.size
  claim gaps.has(patch[i]) == gaps.has(patch[0])
  decreases i

  prove every j in 0..i {
    if patch[j].meets(patch[i], :side_or_corner) { gaps.has(patch[i]) == gaps.has(patch[0]) }
  } by {
    follows_first(panel, gaps, patch, j)
  }
}
