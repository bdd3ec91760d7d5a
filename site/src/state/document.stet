// The plan that's open, and all that follows from it.
import ../rules/examples { Example }
import ../rules/ground { Ground }
import ../rules/review { Review }

pub var layout = Example.crowded_loop.plan()
pub live site = Ground(@layout.shapes)
pub live findings = Review.of(@layout)
