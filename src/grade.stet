// The five kinds of ice that a player tells apart by color.
import ./ice { Thickness, full_strength }
import ./weight { bear_weight }

// From the strongest to the weakest. `advice` is what the legend says of each.
pub table Grade | thinnest: Thickness | advice: Str {
  thick         | 150                 | "run"
  firm          | 90                  | "run, cracks"
  thin          | 55                  | "slide"
  frail         | 39                  | "sprawl"
  skim          | 1                   | "swim"
}

pub fn grade_of(thickness: Thickness) -> Grade {
  // Uncracked ice bears the bear on 2 paws, 15 cells of belly or 30 cells of sprawl exactly when
  // its grade says so.
  claim (result is :thick) == (full_strength(thickness) * 2 >= bear_weight)
  claim (result is :thick | :firm | :thin) == (full_strength(thickness) * 15 >= bear_weight)
  claim (result is :skim) == (full_strength(thickness) * 30 < bear_weight)

  Grade.all.first_where(grade => thickness >= grade.thinnest) else panic("all ice has a grade")
}
