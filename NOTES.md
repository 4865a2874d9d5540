# Notes

## Rules that must always hold
They hold whatever the rulings are.

1. Whichever branch an installation ran, its catch-up list leaves it with the same schema and the same records.
2. No step takes effect twice, and no id is run twice.
3. No step is lost: each step of the other branch is in the catch-up list, unless the installation has already done its work or a ruling overrules it. No step's work is undone unless a ruling overrules that step.
4. If one branch drops a field that the other reads, there's a conflict that names both steps, whatever either has renamed the field to, until a ruling names the reading step.
5. Copying an unrelated step to both branches never hides a conflict.
6. Branches that change different fields merge, and a step still acts on the field that its author meant.
7. Swapping the two branches only swaps the answer.
8. A function that's passed a group is given all of it and nothing else, as the record has it just before the step.
9. A catch-up doesn't fail on a recomputed value that nothing in the converted record depends on. That covers a step that a ruling made to redo another, the step that it redoes if that's in the same list, and any step that reads one of their unneeded values. Any other step's function needs an answer, even if its value is then dropped.
10. Catching up partway through a branch never silently changes the records that an installation ends with.
11. Installations that catch up only with one main history, once it has taken in their branches, get the same schema and records, even if an earlier version made some of their catch-up lists.

## Other rules

### Schemas and records
- A name can't be empty.
- A list is one value: no path leads into it, and a step changes its items by calling a function.
- An int is a JSON number with no point or exponent, which fits in 64 bits. A large one in quotes isn't an int.
- A step adds or moves something only into a group that exists, and never over something else.
- A field can be copied to a type that holds all of its values, such as int to number, or text to optional text. Any other change of type needs a function.
- A field that a record leaves out counts as null, and is written as null. So does each field of a group that's left out, but a group that's null is refused.
- A converted record has its members sorted by path, so both routes give the same bytes. Values that no step changes are kept as they were written.

### Steps that count as one
- Two steps are the same step when they have the same id, or when they do the same thing and doing it again would change nothing. Dropping a group also does the work of dropping anything inside it.
- A field that both branches added is one field if they gave it the same name, group, type and source, even if it's inside a group that the source passes. If a branch adds it more than once, the first matches the other's first, and so on. Two adds with no such match are one field if they have the same id and name.
- A set doesn't count as the same step as one that a step was recomputed after. The exception is a history that an earlier version saved with the two counted as one, which shows in its having the recomputing but not the other's set. If the other history has since preferred that history's set, its work is put back there, under an id such as `b1/undone-for/a2`.

### Conflicts
- Conflicts are listed in the order of the left branch and then of the right, each with one reason. If `:dropped` applies, that's the reason.
- Moving a group reads the group but not its fields, so a drop of one of those follows the move.
- Steps are compared one at a time, so a later step that undoes a change doesn't undo its conflict. That goes for a change inside a passed group, and for a name that's only used for a while, as in a swap through `tmp`. Without a ruling, steps are never reordered, combined or given other names.

### Dropping a field that the other branch reads
- Two steps that pass a group only make the same read if it has the same fields and groups in it for both.
- A step that's recomputed after a field was moved out of its group no longer reads that field, so the field can then be dropped.
- If a ruling did the work of a step that reads a field, a later drop of that field still conflicts with that step, until a ruling prefers the drop or the reading branch's history shows that it has caught up. It shows that by having the step that stood in the ruling, a step made for that one, or the drop. There's such a conflict when b1 renames `fax` and is overruled, and b2 renames it back, even if Ann had caught up before she wrote the drop.

### Rulings
- A ruling settles its conflict at the point where the two steps meet, after all that came before them on both branches. So an overruled step still conflicts with the other branch's earlier steps.
- A new name is one name, as for `rename`, so a dot in it is part of the name. It's only checked when its ruling is used. It's taken if anything has it where the two steps meet, even one of the two fields that are being moved, and a later step that wants it is a conflict.
- A later step that renames or drops what a ruling moved follows it. If the preferred step itself moved the field, the later step conflicts with that step.
- When only a ruling's work clashes, overruling its step gives up just the work that clashes. If b1 is recomputed after a1, and b2 then drops b1's field, preferring b2 over a1 cancels the recomputing. a1 still runs, and isn't listed as overruled.
- Two rulings for one pair are refused even if that pair doesn't conflict.
- While an earlier conflict has no ruling, a fault in a later ruling may go unnoticed. Of several faulty rulings, the one whose steps come earliest is named.
- Unused rulings are listed in the order of their ids.
- A later merge lists an overruled id again. It lists a step that a ruling made for the other installation as already done.

### Recomputing
- A ruling's own drop stops a recompute, as an author's does. If both branches add `address.n` and Ann's is preferred, a later step of Bo's that passes `address` conflicts with hers as a drop, and can't be recomputed.
- A step isn't recomputed from a value that a later step of its own branch wrote, or from a group that such a step changed. That's refused as needing lost data.
- If a step can't be recomputed after a move because it has overwritten what was moved, the refusal has the path from before the move.
