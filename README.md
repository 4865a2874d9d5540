# catchup

Merges two branches of migrations to one record schema. SPEC.md says what it's for.
