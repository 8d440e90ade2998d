# posetree
A tree of named coordinate frames with timestamped poses. SPEC.md says what it's for.
