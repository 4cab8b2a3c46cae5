// Arranges a network in layers from top to bottom, so that no box covers another box or an arrow.

const gap = 22

// `sources` are the indexes of the earlier nodes that have an arrow to this one.
pub data Node { width: Size, sources: List<Size> }

// Where a node goes. `x` is its center. Its arrows share one lane through the layers that they
// skip, and `lane` has that lane's x in each layer below the node.
pub data Position { layer: Size, x: Int, lane: List<Int> }

pub data Layout { width: Int, layer_count: Size, positions: List<Position> }

// A node, or a lane's passage through one layer. `above` and `below` are the slots joined to it.
type Slot { layer: Size, width: Size, x: Int = 0, above: List<Size> = [], below: List<Size> = [] }

// The first slots are the nodes. `layers` has each layer's slots from left to right.
type Grid { slots: List<Slot> = [], layers: List<List<Size>> = [] }

pub fn arrange(nodes: [Node]) -> Layout {
  require not nodes.is_empty()

  var grid = Grid {}
  for node in nodes {
    layer = node.sources.map(source => grid.slots[source].layer + 1).max() else 0
    _ = grid.add_slot(layer, node.width)
  }

  lanes = grid.connect(nodes)
  grid.settle()

  slots = grid.slots
  left = slots.map(slot => slot.x - slot.width / 2).min() else panic("there's a node")
  right = slots.map(slot => slot.x + slot.width.ceil_div(2)).max() else panic("there's a node")
  positions = List.filled_by(nodes.size, at => Position {
    layer: slots[at].layer,
    x: slots[at].x - left,
    lane: lanes[at].map(passage => slots[passage].x - left),
  })

  Layout { width: right - left, layer_count: grid.layers.size, positions }
}

fn Grid.add_slot(edit self, layer: Size, width: Size) -> Size {
  added = @slots.size
  @slots.push(Slot { layer, width })
  if layer == @layers.size { @layers.push([]) }
  @layers[layer].push(added)
  added
}

fn Grid.join(edit self, upper: Size, lower: Size) {
  @slots[upper].below.push(lower)
  @slots[lower].above.push(upper)
}

// Joins each node to its sources, and returns the slots of each node's lane.
fn Grid.connect(edit self, nodes: [Node]) -> List<List<Size>> {
  var lanes = List.filled(nodes.size, List<Size>())
  for target, node in nodes {
    for source in node.sources {
      edit lane = lanes[source]
      skipped = @slots[target].layer - @slots[source].layer - 1
      while lane.size < skipped {
        upper = lane.last() else source
        passage = @add_slot(@slots[upper].layer + 1, 0)
        @join(upper, passage)
        lane.push(passage)
      }

      @join(lane[..skipped].last() else source, target)
    }
  }

  lanes
}

// Sweeps down and up, moving each slot toward those that it's joined to. That shortens the arrows,
// and undoes most of their crossings.
fn Grid.settle(edit self) {
  for _ in 0..4 {
    for layer in 0..@layers.size { @align(layer, slot => slot.above) }
    for layer in reverse 0..@layers.size { @align(layer, slot => slot.below) }
  }

  for layer in 0..@layers.size { @align(layer, slot => slot.above) }
}

fn Grid.align(edit self, layer: Size, neighbors_of: fn(Slot) -> List<Size>) {
  var wishes = @layers[layer].map(slot => {
    neighbors = neighbors_of(@slots[slot])
    if neighbors.is_empty() { return (slot, @slots[slot].x) }
    (slot, neighbors.sum(neighbor => @slots[neighbor].x) / neighbors.size)
  })

  wishes.sort_by(((_, x)) => x)

  centers = spread(wishes.map(((slot, x)) => (@slots[slot].width, x)))
  for at, (slot, _) in wishes {
    @layers[layer][at] = slot
    @slots[slot].x = centers[at]
  }
}

// Boxes that touch, and so move together, by the mean of the shifts that each would like.
type Cluster { count: Int, total_shift: Int }

fn Cluster.shift(self) -> Int { @total_shift.floor_div(@count) }

// Takes each box's width and wished-for center, and returns the nearest centers that keep the boxes
// apart and in order. This is the pool-adjacent-violators algorithm.
fn spread(boxes: [(Size, Int)]) -> List<Int> {
  var packed = List<Int>(), clusters = List<Cluster>(), edge = 0
  for (width, wish) in boxes {
    center = edge + width / 2
    packed.push(center)
    edge += width + gap

    var cluster = Cluster { count: 1, total_shift: wish - center }
    while clusters.last() is some(left) and left.shift() > cluster.shift() {
      cluster.count += left.count
      cluster.total_shift += left.total_shift
      _ = clusters.pop()
    }

    clusters.push(cluster)
  }

  shifts = clusters.flat_map(cluster => List.filled(cluster.count, cluster.shift()))
  List.filled_by(boxes.size, at => packed[at] + shifts[at])
}
