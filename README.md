# Matched Canary Judge

An HTTP service that tries a new build on some machines, compares them with similar untouched
machines, and gives each kind of hardware a verdict. SPEC.md describes it.
