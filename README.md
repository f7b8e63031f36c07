# Annealer

A worker that runs several glass kilns under one electrical limit. SPEC.md describes it.
