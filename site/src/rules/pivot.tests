import ./helpers { Pick, figure, small_catalog }

fn labels(pivot: Pivot, dimension: Dimension) -> Text {
  pivot.headings(dimension).map(heading => heading.label).join(" ")
}

test "folding a region hides its destinations, and takes the selection up to it" {
  var pivot = Pivot(small_catalog)
  pivot.select(figure("Japan//Feb"))
  pivot.toggle_fold(:destination, figure("Asia").destinations)
  expect labels(pivot, :destination) == "All destinations Asia Europe Italy Iceland"
  expect labels(pivot, :month).starts_with("Year Q1 Jan Feb Mar Q2")
  expect pivot.selected == figure("Asia//Feb")
  pivot.move(:down)
  expect pivot.selected == figure("Europe//Feb")

  pivot.select(figure("Thailand"))
  expect labels(pivot, :destination) == "All destinations Asia Japan Thailand Europe Italy Iceland"
}

test "swapping rows and columns keeps the slice, and slicing a new dimension starts it whole" {
  var pivot = Pivot(small_catalog)
  pivot.select(figure("Japan/Beijing/Feb"))
  pivot.turn(:month, :destination)
  expect (pivot.selected, pivot.corner()) == (figure("Japan/Beijing/Feb"), figure("/Beijing"))
  pivot.turn(:month, :branch)
  expect (pivot.selected, pivot.corner()) == (figure("/Beijing/Feb"), figure(""))
}

test "a figure that isn't shown has the smallest one around it for a stand-in" {
  var pivot = Pivot(small_catalog)
  pivot.toggle_fold(:month, figure("//Q1").months)
  expect pivot.stand_in(figure("Japan/Beijing/Feb")) == figure("Japan//Q1")
  pivot.select(figure("/Shanghai"))
  expect pivot.stand_in(figure("Asia//May")) == figure("Asia/Shanghai/May")
  expect pivot.stand_in(figure("Asia/Beijing/May")) is none
}

type Step = turn(Dimension, Dimension) | select(Pick) | fold(Dimension, u8) | move(Move)

test "the selected figure is always in the grid" (steps: List<Step>) {
  var pivot = Pivot(small_catalog)
  for step in steps {
    match step {
      :turn(rows, columns) => pivot.turn(rows, columns)
      :select(pick) => pivot.select(pick.scope())
      :fold(dimension, at) => {
        shown = pivot.headings(dimension)
        pivot.toggle_fold(dimension, shown[at % shown.size].span)
      }
      :move(move) => pivot.move(move)
    }

    for dimension in Dimension.all {
      expect pivot.headings(dimension).any(it => it.span == pivot.selected.along(dimension))
    }
  }
}
