import ./scope { Count, total }

const catalog = Catalog {
  regions: [
    Region { name: "Asia", destinations: ["Japan", "Thailand"] },
    Region { name: "Oceania", destinations: ["Fiji"] },
    Region { name: "Europe", destinations: ["Italy", "Iceland"] },
  ],
  branches: ["Beijing", "Shanghai"],
}

fn outline(headings: [Heading]) -> Text {
  headings
    .map(it => "{">".repeat(Size(it.depth))}{it.label} {it.span.from}-{it.span.to}")
    .join(", ")
}

test "each total comes just before its parts, and a region of one is just its destination" {
  expect outline(catalog.headings(:destination))
    == "All destinations 0-5, >Asia 0-2, >>Japan 0-1, >>Thailand 1-2, >Fiji 2-3, "
      + ">Europe 3-5, >>Italy 3-4, >>Iceland 4-5"
  expect outline(catalog.headings(:branch)) == "All branches 0-2, >Beijing 0-1, >Shanghai 1-2"
  expect outline(catalog.headings(:month)[..6])
    == "Year 0-12, >Q1 0-3, >>Jan 0-1, >>Feb 1-2, >>Mar 2-3, >Q2 3-6"
}

test "a lone region or branch has no second heading above it" {
  small = Catalog { regions: catalog.regions[..1], branches: ["Beijing"] }
  expect outline(small.headings(:destination)) == "Asia 0-2, >Japan 0-1, >Thailand 1-2"
  expect outline(small.headings(:branch)) == "Beijing 0-1"
}

test "a figure is named by what sets it apart" {
  expect catalog.name(catalog.everything()) == "Grand total"
  expect catalog.find("Asia", month: "Q2").map(it => catalog.name(it)) == "Asia · Q2"
  expect catalog.find("Fiji", "Beijing", "May").map(it => catalog.name(it))
    == "Fiji · Beijing · May"
  expect catalog.find("Atlantis") is none
}

test "a total counts just the cells beneath it" {
  cells = catalog.cells()
  counts = cells.map(it => Count(Int(it.destination) * 100 + it.branch * 20 + it.month))
  thailand_in_q1 = catalog.find("Thailand", month: "Q1") else panic("it's in the catalog")
  expect total(cells, counts, thailand_in_q1) == 100 + 101 + 102 + 120 + 121 + 122
}

type Few = Int where 1 <= it <= 3

test "the parts of every heading cover it exactly" (sizes: [Few; 3], region_count: Few) {
  regions = sizes[..region_count].map(size => Region {
    name: "Region",
    destinations: List.filled(size, "Place"),
  })

  for dimension in Dimension.all {
    headings = Catalog { regions, branches: List.filled(sizes[0], "Branch") }.headings(dimension)
    for whole in headings {
      if whole.span.size() == 1 { continue }
      var next = whole.span.from
      for part in headings {
        if part.depth != whole.depth + 1 or not whole.span.contains(part.span) { continue }
        expect part.span.from == next
        next = part.span.to
      }

      expect next == whole.span.to
    }
  }
}
