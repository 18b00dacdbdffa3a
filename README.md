# residual

A Stet package that specializes a rule set to the facts already known. SPEC.md describes it.
