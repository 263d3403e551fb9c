// The columns that Dijkstra's search has reached, which it passes one by one, the nearest first.
import ./assignment { Edge }

// The cheapest known way to reach a column, and the edge that it ends with.
pub data Approach { distance: Int, edge: Edge, is_passed: Bool = false }

// A distance, whether the column is held, and the column. A free column wins a tie, since it ends
// the search.
type Entry = (Int, Bool, Size)

pub type Frontier {
  pub readonly best: List<Approach?>,  // for each column
  pub readonly passed: List<Size> = [],
  queue: Heap<Entry> = Heap(),
}
  claim @passed.all_distinct(column => column)
  claim every column in @passed { has_passed(@best, column) }
  claim every column in 0..@best.size {
    if has_passed(@best, column) { @passed.has(column) }
  }
  claim is_queue_of(@queue.items(), @best)

pub spec fn has_passed(best: [Approach?], column: Int) -> Bool {
  0 <= column < best.size and best[column] is some(known) and known.is_passed
}

// Each column that's waiting is queued at its best distance, and maybe at some worse ones too.
spec fn is_queue_of(entries: [Entry], best: [Approach?]) -> Bool {
  is_heap(entries, (a, b) => a < b)
    and (every entry in entries {
      entry.2 < best.size and best[entry.2] is some(known) and known.distance <= entry.0
    })
    and (every column in 0..best.size {
      if best[column] is some(known) and not known.is_passed {
        any entry in entries { entry.2 == column and entry.0 == known.distance }
      }
    })
}

pub fn Frontier.new(size: Size) -> Frontier {
  claim result.best.size == size and every known in result.best { known is none }

  Frontier { best: List.filled(size, none) }
}

// Records a way to reach the edge's column, unless one that's as cheap is known.
pub fn Frontier.offer(edit self, distance: Int, edge: Edge, is_held: Bool) {
  proved require edge.column < @best.size
  proved require if @best[edge.column] is some(known) and known.is_passed {
    known.distance <= distance
  }

  claim @best
    == if (old @best)[edge.column] is some(known) and known.distance <= distance {
      old @best
    } else {
      (old @best).with_item_at(edge.column, Approach { distance, edge })
    }

  if @best[edge.column] is some(known) and known.distance <= distance { return }
  @best[edge.column] = Approach { distance, edge }
  @queue.push((distance, is_held, edge.column), (a, b) => a < b)
}

// Returns the distance and the number of the nearest column that wasn't passed yet.
pub fn Frontier.pass_nearest(edit self) -> (Int, Size)? {
  claim if result is some((distance, column)) {
    column < @best.size
      and @best.size == (old @best).size
      and (old @best)[column] is some(nearest)
      and not nearest.is_passed
      and nearest.distance == distance
      and @best == (old @best).with_item_at(column, Approach { ..nearest, is_passed: true })
      and (every other in old @best {
        if other is some(known) and not known.is_passed { distance <= known.distance }
      })
  }

  claim if result is none {
    @best == old @best and every other in @best {
      if other is some(known) { known.is_passed }
    }
  }

  loop {
    invariant @best == old @best and @passed == old @passed

    (distance, _, column) = try @queue.pop((a, b) => a < b)
    nearest = @best[column] else panic("a queued column was reached")
    if nearest.is_passed { continue }
    @best[column] = Approach { ..nearest, is_passed: true }
    @passed.push(column)
    return (distance, column)
  }
}
