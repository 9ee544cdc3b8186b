// The widths of the columns in the panel's lists, in pixels. The column of names is given none, so
// it takes whatever the others and the scroll bars leave.
import extra/data_table { Width }

const sort_arrows = 20

// Wide enough to keep each of these numbers on one line, with `padding` around it. A column that
// can be sorted also needs room for its `heading`, beside the arrows.
pub fn width_for(numbers: [Text], padding: Int, heading: Str = "") -> Width {
  longest = numbers.map(it => it.char_count()).max() else 0
  max(max(longest * 7, heading.char_count() * 8 + sort_arrows) + padding, 48)
}
