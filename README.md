# Where payments started failing

An HTTP service on Postgres that finds the few slices of traffic that explain a drop in successful payments. SPEC.md describes it.
