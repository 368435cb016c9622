# selftrim

A lookup table that learns lasting corrections from the effort that a feedback loop keeps spending.
