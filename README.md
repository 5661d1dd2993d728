# Right of Way Regatta

A correspondence dinghy duel with an automatic umpire, as an HTTP service. SPEC.md describes it.
