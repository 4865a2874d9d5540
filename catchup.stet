// Merges two branches of migrations to one record schema.

pub module
