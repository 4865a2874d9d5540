# Notes

## Open questions about the spec
- **May a field be dropped after a ruling has done the work of a step that reads it?** Say that b1 renames `fax` and is overruled, and b2 renames it back. Rule 5 keeps a later drop by Ann in conflict with b2, so we only let it pass once Bo's history shows that he has caught up. Until then it takes a ruling that prefers the drop, even if Ann had caught up before she wrote it.
- **What does it mean to overrule a step when only a ruling's work clashes?** We say that just the work that clashes is given up. If b1 is recomputed after a1, and b2 then drops b1's field, preferring b2 over a1 cancels the recomputing. a1 still runs, and isn't listed as overruled. Refusing that ruling would leave no way to settle the conflict.
- **Does a later step that renames or drops what a ruling moved follow it, or clash with it?** We say that it follows, so a scratch name can be settled by keeping both. If the preferred step itself moved the field, the later step conflicts with that step.
- **Are two rulings for one pair refused even if that pair doesn't conflict?** We say yes, since the list is wrong whoever merges with it. A new name is only checked when its ruling is used.

## Rules that must always hold
1. Whichever branch an installation ran, its catch-up list leaves it with the same schema.
2. Whichever branch an installation ran, its catch-up list leaves it with the same records.
3. No step takes effect twice, and no id is run twice.
4. No step is lost: each step of the other branch is in the catch-up list, unless the installation has already done its work or a ruling overrules it. No step's work is undone unless a ruling overrules that step.
5. If one branch drops a field that the other reads, there's a conflict that names both steps, whatever either has renamed the field to, until a ruling names the reading step.
6. Branches that change different fields merge, and a step still acts on the field that its author meant.
7. Swapping the two branches only swaps the answer.

They hold whatever the rulings are.

## Other rules
- A branch may drop a field that both branches added or renamed in the same way, as if it had dropped the field after they met.
- A change that takes several steps is made once if both branches make it, since steps are compared one at a time.
- A rename or a move reads its field, so renaming a field that the other branch drops is a conflict. Moving a group reads the group but not its fields, so a drop of one of those follows the move.
- Two steps are the same step when they have the same id, or when they do the same thing and doing it again would change nothing. Two with different ids that both do `price = double(price)` conflict, until a ruling prefers either.
- A branch may drop a field after a read that both branches made, if it's the same step on the same fields.
- A large int in quotes isn't an int.
- A record is a JSON object, with nested objects as groups of fields. A list is one value: no path leads into it, and a step changes its items by calling a function.
- A name that a branch uses only for a while, as in a swap through `tmp`, still conflicts with the other branch's putting something else there. Without a ruling, steps are never reordered or given other names.
- A field that both branches added is one field if they gave it the same name, group, type and source. If a branch adds it more than once, the first matches the other's first, and so on. Two adds with no such match are one field if they have the same id and name.
- Renaming a field on one branch and moving it on the other is a conflict, and the two aren't combined.
- Dropping a group does the work of dropping anything inside it, so those two don't conflict.
- A step adds or moves something only into a group that exists, and never over something else. A source reads fields, and not whole groups.
- A field can be copied to a type that holds all of its values, such as int to number, or text to optional text. Any other change of type needs a function, whose result is checked for each record.
- A record with a member that the schema doesn't have is refused. A field that's left out counts as null, and is written as null. So does each field of a group that's left out, but a group that's null is refused.
- A converted record has its members sorted by path, so both routes give the same bytes. Values that no step changes are kept as they were written.
- An int is a JSON number with no point or exponent, which fits in 64 bits.
- A name can't be empty.
- A pair of steps is listed as a conflict once, with one reason, in the order of the left branch and then of the right. If `:dropped` applies, that's the reason.

## Other rules about rulings
- A ruling settles its conflict at the point where the two steps meet, after all that came before them on both branches. A new name is taken if anything has it there, even one of the two fields that are being moved. A later step that wants the name is a conflict.
- A new name is one name, as for `rename`, so a dot in it is part of the name.
- A step isn't recomputed from a value that a later step of its own branch wrote. That's refused as needing lost data.
- An overruled step still conflicts with the other branch's earlier steps.
- While an earlier conflict has no ruling, a fault in a later ruling may go unnoticed. Of several faulty rulings, the one whose steps come earliest is named.
- The order of the rulings changes nothing. The unused ones are listed in the order of their ids.
- A later merge lists an overruled id again. It lists a step that a ruling made for the other installation as already done.
