test "a diamond is symmetrical" {
  sources: List<List<Size>> = [[], [0], [0], [1, 2]]
  placed = arrange(sources.map(each => Node { width: 100, sources: each }))
  expect placed.positions.map(at => (Int(at.layer), at.x))
    == [(0, 111), (1, 50), (1, 172), (2, 111)]
}

test "two chains don't cross" {
  sources: List<List<Size>> = [[], [], [1], [0]]
  placed = arrange(sources.map(each => Node { width: 100, sources: each }))
  expect placed.positions.map(at => at.x) == [50, 172, 172, 50]
}

test "arrows lead down, and nothing overlaps or leaves the picture" (drawn: List<(u8, List<u8>)>) {
  var nodes: List<Node> = [Node { width: 9, sources: [] }]
  for (width, picks) in drawn {
    sources = picks.first_items(3).map(pick => Size(Int(pick) % nodes.size))
    nodes.push(Node { width, sources })
  }

  placed = arrange(nodes)
  var taken = List.filled(placed.layer_count, List<(Int, Int)>())
  for at, position in placed.positions {
    left = position.x - nodes[at].width / 2
    taken[position.layer].push((left, left + nodes[at].width))
    for down, x in position.lane { taken[position.layer + 1 + down].push((x, x)) }
    for source in nodes[at].sources {
      from = placed.positions[source]
      expect from.layer < position.layer <= from.layer + from.lane.size + 1
    }
  }

  for layer in taken {
    var edge = -1
    for (left, right) in layer.sorted() {
      expect edge < left and right <= placed.width
      edge = right
    }
  }
}
