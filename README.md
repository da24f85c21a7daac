# Benchmark Iovec Validator

An HTTP service on Postgres where a storage lab records benchmark runs. SPEC.md describes it.
