// The plan that's open, and all that follows from it.
import storage
import ../rules/examples { Example }
import ../rules/ground { Ground }
import ../rules/review { Review }

live saved = storage.slot("plan", Example.crowded_loop.plan())

pub live layout = @saved.value
pub live is_first_visit = @saved.found is none
pub live site = Ground(@layout.shapes)
pub live findings = Review.of(@layout)
