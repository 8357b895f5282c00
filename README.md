# The Selkie's Washing Day

A hidden-movement game, served over TCP to plain line-by-line clients. SPEC.md describes it.
