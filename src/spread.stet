// Pushes things apart along one axis, moving them as little as it can. It places the previews in a
// row, and the rows on the screen.
import ./geometry { Length }

// Every home and every size is far smaller than this, so sums of a few of them are too.
const max_offset = 1 << 40

pub type Offset = Int where -max_offset <= it <= max_offset
type Shift = Int where -2 * max_offset <= it <= 2 * max_offset

pub data Item { length: Size, wanted_start: Offset }

// A run of values that have all been replaced by their mean.
type Pool { total: i128, count: Size, mean: Shift }
  claim @count > 0 and -2 * max_offset * @count <= @total <= 2 * max_offset * @count

// Returns where each item starts. The items keep their order, are at least a gap apart, and lie
// between 0 and `room`, in which they have to fit. Within those limits, the sum of their squared
// moves is the least possible, apart from rounding.
pub fn spread(items: [Item], room: Length, gap: Length) -> List<Int> {
  proved require items.sum(item => item.length + gap) <= room + gap
  claim result.size == items.size
  claim every j in 0..items.size {
    every i in 0..j { result[i] + items[i].length + gap <= result[j] }
  }

  claim every i, item in items { 0 <= result[i] and result[i] + item.length <= room }

  // Each item is shifted from where it would be if all were packed at the start. They stay apart
  // as long as no shift is less than the one before it.
  packed = packed_starts(items, gap)
  slack = room + gap - packed[items.size]
  shifts = nearest_rising(List.filled_by(items.size, i => Shift(items[i].wanted_start - packed[i])))
  List.filled_by(items.size, i => packed[i] + max(0, min(shifts[i], slack)))
}

// The result has one more entry than there are items, for where another would start.
fn packed_starts(items: [Item], gap: Length) -> List<Offset> {
  proved require items.sum(item => item.length + gap) <= max_offset
  claim result.size == items.size + 1
  claim result[items.size] == items.sum(item => item.length + gap)
  claim every start in result { start >= 0 }
  claim every j in 0..result.size {
    every i in 0..j { result[i] + items[i].length + gap <= result[j] }
  }

  var starts: List<Offset> = [0]
  for at, item in items { starts.push(starts[at] + item.length + gap) }

  starts
}

// Isotonic regression, by pooling adjacent violators.
fn nearest_rising(values: [Shift]) -> List<Shift> {
  claim result.size == values.size
  claim every j in 0..result.size {
    every i in 0..j { result[i] <= result[j] }
  }

  pools = rising_pools(values)
  var rising = List<Shift>()
  for at, pool in pools {
    invariant every value in rising { at > 0 and value <= pools[at - 1].mean }

    rising.grow_by(pool.count, pool.mean)
  }

  rising
}

fn rising_pools(values: [Shift]) -> List<Pool> {
  claim result.sum(pool => pool.count) == values.size
  claim every i in 1..result.size { result[i - 1].mean <= result[i].mean }

  var pools = List<Pool>()
  for at, value in values {
    var pool = Pool { total: value, count: 1, mean: value }
    while pools.last() is some(before) and before.mean > pool.mean {
      decreases pools.size
      invariant pools.sum(each => each.count) + pool.count == at + 1

      pool = merged(before, pool)
      _ = pools.pop()
    }

    pools.push(pool)
  }

  pools
}

fn merged(a: Pool, b: Pool) -> Pool {
  proved require a.count + b.count <= 1 << 56

  (total, count) = (a.total + b.total, a.count + b.count)
  Pool { total, count, mean: Int(total.floor_div(count)) }
}
