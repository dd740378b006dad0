// How the bear's weight is shared out.
import ./grid { Point }
import ./ice { Load }

// In grams.
pub const bear_weight = 450_000

// What a gait puts on one cell: a run stands on 2, a slide lies on 15, and a sprawl on 30.
pub const run_load = bear_weight / 2
pub const slide_load = bear_weight / 15
pub const sprawl_load = bear_weight / 30

// Divides the whole weight among these cells, evenly to within a gram.
pub fn divided_among(cells: [Point]) -> List<Load> {
  require cells.size > 0
  claim result.size == cells.size
  claim every at, load in result { load.at == cells[at] }
  claim result.sum(load => load.grams) == bear_weight
  claim every load in result { 0 <= load.grams - bear_weight / cells.size <= 1 }

  share = bear_weight / cells.size
  left_over = bear_weight % cells.size
  var loads = List<Load>()
  for done, at in cells {
    invariant loads.sum(load => load.grams) == done * share + min(done, left_over)

    loads.push(Load { at, grams: if done < left_over { share + 1 } else { share } })
  }

  loads
}

test "grams that don't divide evenly aren't lost" {
  cells = List.filled_by(7, x => Point { x, y: 0 })
  expect divided_among(cells).map(load => load.grams)
    == [64_286, 64_286, 64_286, 64_286, 64_286, 64_285, 64_285]
}
