// The plan that the page shows.
import ../rules/sample { sample_plan }

pub var plan = sample_plan()
