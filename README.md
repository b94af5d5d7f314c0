# tally
A tree of counters that many threads report to at once. It's being built: SPEC.md says what it will do.
