# creep

Supervises long creep tests on several rigs at once. SPEC.md describes it.
