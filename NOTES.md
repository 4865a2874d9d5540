# Notes

## Open questions about the spec
- **Does a rename or a move read its field?** We say yes, so renaming a field that the other branch drops is a conflict: one developer meant to keep the data. Moving a group reads the group but not its fields, so a drop of one of those follows the move.
- **When are two steps the same step?** When they have the same id, or when they do the same thing and doing it again would change nothing. Two steps with different ids that both do `price = double(price)` conflict, since they could mean one doubling or two.
- **What is a record?** A JSON object, with nested objects as groups of fields. A list is one value: no path leads into it, and a step changes its items by calling a function.

## Rules that must always hold
1. Whichever branch an installation ran, its catch-up list leaves it with the same schema.
2. Whichever branch an installation ran, its catch-up list leaves it with the same records.
3. No step is applied twice.
4. No step is lost: each step of the other branch is in the catch-up list, unless the installation has already done its work.
5. If one branch drops a field that the other reads, there's a conflict that names both steps, whatever either has renamed the field to.
6. Branches that change different fields merge, and a step still acts on the field that its author meant.
7. Swapping the two branches only swaps the answer.

## Other rules
