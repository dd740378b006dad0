import ./ice { Sheet }

const origin = Point { x: 0, y: 0 }

test "ice has its grade's color until it cracks, and then it never does" (
  thickness: ice.Thickness,
) {
  whole = Ice { thickness, strength: full_strength(thickness) }
  expect cell_pixel(:ice(whole), origin, 0).paint == paint_of(grade.grade_of(thickness))
  expect cell_pixel(:ice(Ice { ..whole, strength: whole.strength - 1 }), origin, 0).paint is :crack
}

test "thicker ice is never darker" {
  thickness = each(1..250)
  expect brightness(ice.new_ice(thickness)) <= brightness(ice.new_ice(thickness + 1))
}

fn brightness(cell: Cell) -> Int {
  pixel = cell_pixel(cell, origin, 0)
  (red, green, blue) = pixel.paint.rgb
  (Int(red) + Int(green) + Int(blue)) * pixel.light
}

test "the bear is in view wherever it is" {
  at = Point { x: each(0, 160, 319), y: each(0, 32, 63) }
  var frame = Frame.new(each((30, 8), (80, 21), (170, 45), (400, 30)))
  draw(edit frame, :true_color, Crossing.new(Sheet.new(_ => :sea), at))
  spine = Pixel { paint: :fur, light: 108 }.color()
  expect frame.runs()
    .any(row => row.any(run => run.style.color == spine or run.style.background == spine))
}
