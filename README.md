# Size ranges

A garment specification service, as an HTTP API on Postgres. SPEC.md says what it's for.
