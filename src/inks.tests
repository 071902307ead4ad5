import shading { rgb }

fn inks_of(color: Color, gray_replacement: Fraction) -> [F32; 4] {
  separation = separate(color, gray_replacement)
  [separation.cyan, separation.magenta, separation.yellow, separation.black]
}

test "white and pure colors take no black" {
  expect inks_of(rgb(1, 1, 1), 1) == [0, 0, 0, 0]
  expect inks_of(rgb(1, 0, 0), 1) == [0, 1, 1, 0]
}

test "gray replacement moves a share of the common gray to black" {
  expect inks_of(rgb(0, 0, 0), 1) == [0, 0, 0, 1]
  expect inks_of(rgb(0, 0, 0), 0) == [1, 1, 1, 0]
  expect inks_of(rgb(0.25, 0.5, 0), 1) == [0.25, 0, 0.5, 0.5]
  expect inks_of(rgb(0.25, 0.5, 0), 0.5) == [0.5, 0.25, 0.75, 0.25]
}

test "each ink reads its own value" {
  separation = Separation { cyan: 0.1, magenta: 0.2, yellow: 0.3, black: 0.4 }
  expect Ink.all.map(ink => separation.value(ink)) == [0.1, 0.2, 0.3, 0.4]
}
