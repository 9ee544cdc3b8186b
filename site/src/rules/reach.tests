import ./helpers { checked, figure, small_draft }

test "a lock that only touches the typed figure gives nothing up, and one that's chained to it may" {
  draft = small_draft([("", 10)], locks: ["Thailand", "Japan//Q2", "Europe//Q2", "Italy", "//Feb"])
  expect reach_of(checked(draft), [figure("Japan//Jan")]) == [figure("Japan//Jan")]
  expect reach_of(checked(draft), [figure("Japan//Q1")])
    == ["Japan//Q1", "//Feb", "Thailand", "Italy", "Europe//Q2"].map(name => figure(name))
}

test "several changed figures reach the locks that any of them is tied to" {
  draft = small_draft([("", 10)], locks: ["Thailand", "Japan//Q1", "Europe//Q2", "Italy"])
  changed = [figure("Japan//Jan"), figure("Iceland/Beijing/May")]
  expect reach_of(checked(draft), changed)[2..]
    == ["Japan//Q1", "Europe//Q2", "Italy"].map(name => figure(name))
  expect reach_of(checked(draft), []).is_empty()
}
