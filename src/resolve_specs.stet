// Terms for the claims about the steps between an outline and its project.
part of resolve

spec fn is_nested(places: [Place], items: [Item]) -> Bool {
  places.size == items.size and every at, place in places {
    (place.children == 0) == is_leaf(items, at) and is_lineage(place.lineage, items, at)
  }
}

// The list has item `at` and each summary above it, nearest first.
spec fn is_lineage(lineage: [Size], items: [Item], at: Int) -> Bool {
  (every above: Size { lineage.has(above) == is_within(items, at, above) })
    and every far in 0..lineage.size {
      every near in 0..far { lineage[near] > lineage[far] }
    }
}

// Each place has those of its leaves that are among the first `count` items.
spec fn has_leaves(places: [Place], items: [Item], count: Int) -> Bool {
  every at, place in places {
    every leaf: Size {
      place.leaves.has(leaf) == (leaf < count and is_leaf_of(items, leaf, at))
    }
  }
}

// Each name leads to those of the first `count` items that answer to it.
spec fn has_names(named: Map<Text, List<Size>>, items: [Item], count: Int) -> Bool {
  every key: Text {
    every at: Size {
      (named.get(key) is some(found) and found.has(at))
        == (at < count and at < items.size and meaning.answers_to(items[at], key))
    }
  }
}

// The place is as it was before, except that it has this leaf too if `is_added`.
spec fn gains(place: Place, before: Place, leaf: Size, is_added: Bool) -> Bool {
  place.children == before.children and place.lineage == before.lineage and every each: Size {
    place.leaves.has(each) == (before.leaves.has(each) or (is_added and each == leaf))
  }
}

// These links, which are still from items, are just what one line's prerequisites ask for.
spec fn are_links_for(links: [Link], items: [Item], after: [Prerequisite]) -> Bool {
  covers(links, items, after)
    and every link in links { asks_for(items, after, link.from, link.wait) }
}

spec fn covers(links: [Link], items: [Item], after: [Prerequisite]) -> Bool {
  every leaf: Size {
    every wait: Int {
      if asks_for(items, after, leaf, wait) { waits_at_least(links, leaf, wait) }
    }
  }
}

// These links are just what the line of item `at` asks for, with those of the summaries above it.
spec fn are_links_of(links: [Link], items: [Item], at: Int) -> Bool {
  opaque
  (every link in links { waits_for(items, at, link.from, link.wait) }) and every leaf: Size {
    every wait: Int {
      if waits_for(items, at, leaf, wait) { waits_at_least(links, leaf, wait) }
    }
  }
}
