# Container mass reconciliation

An HTTP service for a container terminal. SPEC.md says what it's for.
