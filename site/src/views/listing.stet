// The sizes of the panel's lists, in pixels. A long list has to be told how wide its columns are.
import extra/data_table { Width }

pub const list_width = 324

// Wide enough to keep each of these numbers on one line, with `padding` around it.
pub fn width_for(numbers: [Text], padding: Int) -> Width {
  longest = numbers.map(it => it.char_count()).max() else 0
  max(longest * 7 + padding, 48)
}
