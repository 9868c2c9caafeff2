part of tree

// A loop is a round trip that takes no cable twice. Cable `cables[i]` leads from `stops[i]` to the
// next stop, and the last one leads back to the first.
spec fn is_active_loop(diagram: Diagram, tree: Tree, stops: [Size], cables: [Size]) -> Bool {
  stops.size >= 1
    and cables.size == stops.size
    and (every i in 0..cables.size {
      cables[i] < diagram.cables.size
        and tree.has_link(diagram, cables[i])
        and joins(
          diagram.cables[cables[i]],
          stops[i],
          stops[if i + 1 == stops.size { 0 } else { i + 1 }],
        )
    })
    and every i in 0..cables.size {
      every j in 0..i { cables[i] != cables[j] }
    }
}

// The active links never form a loop. `elect` claims that its tree fits.
pub proof fn has_no_loop(
  diagram: Diagram,
  failed: Size?,
  tree: Tree,
  stops: [Size],
  cables: [Size],
) {
  require tree.fits(diagram, failed)
  claim not is_active_loop(diagram, tree, stops, cables)

  if is_active_loop(diagram, tree, stops, cables) {
    // Both cables at the stop that's farthest from the root would have to be its one uplink.
    deepest = deepest_stop(tree.levels, stops)
    previous = if deepest == 0 { stops.size - 1 } else { deepest - 1 }

    // These are the cable that leaves that stop, and the one that arrives.
    prove tree.uplinks[stops[deepest]]?.cable == cables[deepest]
    prove tree.uplinks[stops[deepest]]?.cable == cables[previous]
  }
}

spec fn deepest_stop(levels: [Size], stops: [Size]) -> Int {
  require stops.size >= 1 and every stop in stops { stop < levels.size }
  claim 0 <= result < stops.size
  claim every i in 0..stops.size { levels[stops[i]] <= levels[stops[result]] }

  last = stops.size - 1
  if last == 0 { return 0 }
  earlier = deepest_stop(levels, stops[..last])
  if levels[stops[last]] > levels[stops[earlier]] { last } else { earlier }
}
