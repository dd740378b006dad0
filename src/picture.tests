// A paint that's added has to be given its tint here too.
table proper_tint(paint: Paint) -> Color {
  :pack or :thick or :firm or :foam => :white
  :thin or :frail or :skim          => :cyan
  :cracked_run or :cracked_slide    => :magenta
  :cracked_sprawl or :cracked_swim  => :magenta
  :sea or :gap                      => :blue
  :shore or :slid                   => :green
  :wet or :fur or :paw or :nose     => :yellow
  :ran or :crept                    => :yellow
  :swam                             => :red
}

test "with few colors, a glyph has its own paint's tint, whatever shares its character" {
  (upper, lower) = (each(Paint.all), each(Paint.all))
  var frame = Frame.new((1, 1))
  fill(edit frame, :ansi16, (_, y) => Pixel { paint: if y == 0 { upper } else { lower } })
  expect [upper, lower].any(paint => {
    frame.runs() == [[Run { text: paint.glyph, style: Style { color: proper_tint(paint) } }]]
  })
}

test "with few colors, a legend's sample has its paint's tint" {
  paint = each(Paint.all)
  expect paint.swatch(:ansi16).style == Style { color: proper_tint(paint) }
}
