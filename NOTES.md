# Notes

## Open questions about the spec
- **May a branch drop a field that both branches added or renamed in the same way?** We say yes, as if it had dropped the field after they met. So if Ann adds `backup = price` to keep it, and Bo adds the same as a scratch field and then drops it, they merge, and Ann's installations lose `backup`. A conflict would be safer, but would also stop Bo from retiring the field after both had caught up, since their histories look the same then.
- **Is a change that takes several steps one change or two, if both branches make it?** We say one, since steps are compared one at a time. If both add `tmp = double(price)`, drop `price` and rename `tmp` to `price`, under different ids, the price is doubled once, though the same change in a single step would conflict.
- **Does a rename or a move read its field?** We say yes, so renaming a field that the other branch drops is a conflict: one developer meant to keep the data. Moving a group reads the group but not its fields, so a drop of one of those follows the move.
- **When are two steps the same step?** When they have the same id, or when they do the same thing and doing it again would change nothing. Two steps with different ids that both do `price = double(price)` conflict, since they could mean one doubling or two.
- **May a branch drop a field after a read that both branches made?** We say yes, if it's the same step on the same fields, since every installation has then made that read in time.
- **Is a large int in quotes an int?** We say no, though JavaScript programs send them that way. A number field can't hold one, and an int can be copied to a number.
- **What is a record?** A JSON object, with nested objects as groups of fields. A list is one value: no path leads into it, and a step changes its items by calling a function.

## Rules that must always hold
1. Whichever branch an installation ran, its catch-up list leaves it with the same schema.
2. Whichever branch an installation ran, its catch-up list leaves it with the same records.
3. No step is applied twice.
4. No step is lost: each step of the other branch is in the catch-up list, unless the installation has already done its work.
5. If one branch drops a field that the other reads, there's a conflict that names both steps, whatever either has renamed the field to.
6. Branches that change different fields merge, and a step still acts on the field that its author meant.
7. Swapping the two branches only swaps the answer.

## Other rules
- A name that a branch uses only for a while, as in a swap through `tmp`, still conflicts with the other branch's putting something else there. Steps are never reordered or given made-up names.
- A field that both branches added is one field if they gave it the same name, group, type and source. If a branch adds it more than once, the first matches the other's first, and so on. Two adds with no such match are one field if they have the same id and name.
- Renaming a field on one branch and moving it on the other is a conflict, and the two aren't combined.
- Dropping a group does the work of dropping anything inside it, so those two don't conflict.
- A step adds or moves something only into a group that exists, and never over something else. A source reads fields, and not whole groups.
- A field can be copied to a type that holds all of its values, such as int to number, or text to optional text. Any other change of type needs a function, whose result is checked for each record.
- A record with a member that the schema doesn't have is refused. A field that's left out counts as null, and is written as null. So does each field of a group that's left out, but a group that's null is refused.
- A converted record has its members sorted by path, so both routes give the same bytes. Values that no step changes are kept as they were written.
- An int is a JSON number with no point or exponent, which fits in 64 bits.
- A name can't be empty.
- A pair of steps is listed as a conflict once, with one reason, in the order of the left branch and then of the right. If `:dropped` applies, that's the reason.
