# catchup

This Stet package merges two branches of migrations for JSON records.

Suppose that two developers each add migration steps to the same record schema, and that some installations have run one developer's steps and some the other's. Give this package the common schema and both lists of steps. It returns a *catch-up list* for each branch, which has the other branch's steps, adjusted to follow renames and moves. Both lists lead to the same schema and the same records. If the branches can't be combined, it returns the pairs of steps that conflict instead, and you settle each with a *ruling*.

Read [Limits](#limits) before you use it on real data. The last section says [what's proved and what's tested](#whats-proved-and-whats-tested).

## Merging two branches

Make a program with `stet new shop tool empty`, and in its folder, add this package with `stet add PATH/TO/catchup you/catchup`. Each example on this page is a whole program. Save it as src/main.stet, and run it with `stet run`.

In this one, Ann renames `address` to `home`, while Bo puts the city in capitals:

```stet
import json
import you/catchup { Schema, Step }

fn functions(name: Str, arguments: [json.Tree]) -> json.Tree? {
  match (name, arguments) {
    ("upper", [:text(text)]) => :text(text.upper_ascii())
    else => none
  }
}

fn main() {
  common = Schema([("name", :text), ("address.city", :text)])
  ann = [Step { id: "ann-1", action: catchup.rename("address", "home") }]
  bo = [Step { id: "bo-1", action: :set("address.city", :text, :call("upper", ["address.city"])) }]

  match catchup.merge(common, ann, bo) {
    :conflicts(conflicts) => for conflict in conflicts { Console.print("{conflict}") }
    :merged(plan) => {
      // plan.left is for an installation that ran Ann's steps, and plan.right for Bo's.
      for step in plan.left.steps { Console.print("{step}") }

      converter = plan.left.converter()
      stored = json.parse(`{"name":"Ada","home":{"city":"Oslo"}}`).tree()
      Console.print(converter.convert(stored, functions).json())
    }
  }
}
```

That prints:

    bo-1 (set home.city: text = upper(home.city))
    {"home":{"city":"OSLO"},"name":"Ada"}

For a longer example, with both installations and a conflict, run `stet run demo/main.stet` in this package's folder.

## Schemas and steps

A record is a JSON object, and a nested object is a *group*. A path joins names with dots. Inside a name, write a dot as `~1` and a tilde as `~0`. A field's type is `:bool`, `:int`, `:number`, `:text`, `:json` (any value), `:list(type)` or `:optional(type)`.

| Action | Reads | Writes | Removes |
|-|-|-|-|
| `:add(path, type, source)`, for a new field | the source's paths | path | |
| `:set(path, type, source)`, for an existing one | the source's paths | path | |
| `:add_group(path)` | | path | |
| `:move(from, to)` or `rename(from, name)`, for a field or a group | from | to | from |
| `:drop(path)`, for a field or a group | | | path |

A source is `:constant(value)`, `:field(path)` or `:call(name, paths)`, which calls a pure function of yours. An action's `reads()`, `writes()` and `removes()` give those columns. Save steps with `json.encode_deep`, and read them with `json.decode_strict<List<Step>>`.

Each step has an id. Keep it when you copy a step to the other branch, and give different steps different ids.

`schema.after(steps)` checks one list and returns the schema that it leads to, and `Converter(schema, steps)` runs it on records. A merge fails with a `BadBranch` if either list can't run on the common schema by itself.

### Passing a group

Any argument of a function can be a group. The function gets it as one JSON object, as it is just before the step, and laid out as in a converted record:

```stet
import json
import you/catchup { Converter, Schema, Step }

fn functions(name: Str, arguments: [json.Tree]) -> json.Tree? {
  match (name, arguments) {
    ("format", [address]) => {
      city = try address.at("city").as_text()
      :text("{city}, {address.at("zip").as_text() else "no zip"}")
    }
    else => none
  }
}

fn main() {
  schema = Schema([("address.city", :text), ("address.zip", :optional(:text))])
  step = Step { id: "1", action: :add("label", :text, :call("format", ["address"])) }
  record = json.parse(`{"address":{"city":"Oslo"}}`).tree()
  Console.print(Converter(schema, [step]).convert(record, functions).json())
}
```

Here `format` is given `{"city":"Oslo","zip":null}`, and that prints:

    {"address":{"city":"Oslo","zip":null},"label":"Oslo, no zip"}

The step reads everything in the group, at any depth, and the names too. The field that it writes may be inside the group. If the other branch renames or moves the group itself, the argument follows it.

## Catching up

A catch-up list is for an installation that has run all of the list that you passed. It has the `steps` to run, and the ids of the other branch's steps that are `already_done` under another id, as when both branches dropped the same field. Record both as applied. To merge again later, pass each branch's whole history, including its catch-up steps. An id that was `already_done` is then listed there again.

## Conflicts

A conflict has both steps, as their authors wrote them, and a reason.

| Reason | What the two steps do |
|-|-|
| `:dropped` | One drops something that the other reads, writes, moves or adds to. |
| `:stale_read` | One changes a field that the other reads, or adds, renames or moves something in a group that the other passes. |
| `:both_write` | Both change the same field, or put different things at the same path. |
| `:both_move` | Both move the same thing, to different places. |
| `:cycle` | Each moves a group into the other's. |
| `:same_id` | They have one id, but don't do the same thing at the same point. |

Settle the first conflict first, since later ones may follow from it. No conflict can hide the drop of a field that's read.

## Settling conflicts

Installations have run both branches, so a step can't be rewritten. Instead, give `merge_with_rulings` a ruling for each conflict. Here both branches add a `status`, and Bo's is kept as `billing`:

```stet
import you/catchup { Ruling, Schema, Step }

fn main() {
  common = Schema([("name", :text)])
  ann = [Step { id: "a1", action: :add("status", :text, :constant(:text("new"))) }]
  bo = [
    Step { id: "b1", action: :add("status", :text, :constant(:text("paid"))) },
    Step { id: "b2", action: :add("label", :text, :call("upper", ["status"])) },
  ]

  rulings: List<Ruling> = [:keep_both("a1", "b1", name: "billing")]
  match catchup.merge_with_rulings(common, ann, bo, rulings) {
    :conflicts(conflicts) => for conflict in conflicts { Console.print("{conflict}") }
    :merged(plan) => {
      for step in plan.left.steps { Console.print("Ann's run {step}") }
      for step in plan.right.steps { Console.print("Bo's run {step}") }
    }
  }
}
```

That prints:

    Ann's run b1 (add billing: text = "paid")
    Ann's run b2 (add label: text = upper(billing))
    Bo's run b1/renamed-for/a1 (move status to billing)
    Bo's run a1 (add status: text = "new")

A ruling names the two steps by id, whichever branch each is on. The rulings can be in any order, and are saved as steps are, with `json.encode_deep` and `json.decode_strict<List<Ruling>>`.

| Ruling | What it does |
|-|-|
| `:prefer(a, over: b)` | A's work stands, and B is overruled. What B added goes, and what it moved ends up as A alone would have left it. A drop can't be overruled, and a set only if A drops its field or replaces it without reading it. Two sets that do the same thing count as one step instead. |
| `:keep_both(a, b, name: name)` | Where A and B put different things at one path, B's takes the new name, in the same group. |
| `:recompute(b, after: a)` | Every installation ends up as if it had run A and then B. Use it when A sets a field that B's source reads, or sets, adds or renames something in a group that B passes, or moves something into, out of or within that group. |

Later steps follow whatever a ruling moves. One that clashes with a ruling's work, as by reading a field that it removed or recomputed, conflicts with the other branch's step in that ruling. So settling a conflict can bring up new ones, and each needs a ruling of its own.

A step that's recomputed after several others is in the list once for each. A Converter skips the recomputed values that the converted record doesn't depend on, so a function needs no answer for a mix of old and new arguments. It knows those steps by their ids, so this works for a saved list too.

A catch-up list may then hold steps that neither branch wrote, with ids like the one above, which are the same on every merge. Don't give your own steps such ids. The list also has the other branch's `overruled` ids, which are recorded as applied, like those that are `already_done`. Pass the same rulings to every later merge, and **don't change one once an installation has caught up by it.** A ruling whose steps don't conflict, or aren't there, changes nothing and is listed in the plan's `unused`.

If a ruling can't be carried out, the merge fails with a `BadRuling`, which has the ruling and one of these objections:

| Objection | What it means |
|-|-|
| `:unfit(reason)` | The ruling isn't one for the conflict that its steps have. |
| `:wrong_type(path)` | It would recompute a copy into a field that can't hold the new type. |
| `:lost(path)` | It needs data that some installations have dropped or overwritten. |
| `:empty_name`, `:taken_name(path)` | Its new name is empty or taken. |
| `:repeated_pair` | It names the same two steps as another ruling. |
| `:taken_id(id)` | It needs an id for a step of its own, which another step has. |

## Merging three or more branches

Each merge sees only two histories. To keep installations together, for any number of branches, keep one main history:
1. Have one main history take in the branches, one after another.
2. Let an installation catch up only with that history, and only once it has taken in that installation's branch.

```stet
import you/catchup { Plan, Ruling, Schema, Step }

const rulings: List<Ruling> = [:keep_both("a1", "b1", name: "stage"), :prefer("c1", over: "a1")]

fn plan(own: [Step], other: [Step]) -> Plan {
  common = Schema([("paid", :text)])
  :merged(merged) = catchup.merge_with_rulings(common, own, other, rulings)
    else panic("a conflict needs a ruling")
  merged
}

fn main() {
  ann = [Step { id: "a1", action: :add("status", :text, :call("f", ["paid"])) }]
  bo = [Step { id: "b1", action: :add("status", :text, :constant(:text("new"))) }]
  cy = [Step { id: "c1", action: :set("paid", :text, :constant(:text("no"))) }]

  var history = List<Step>()  // Save this, and only ever add to its end.
  for branch in [ann, bo, cy] { history += plan(history, branch).left.steps }

  // Each installation passes all that it has run, and then runs the plan's left list.
  for own in [ann, bo, cy] { Console.print(plan(own, history).schema.paths().join(", ")) }
}
```

That prints:

    paid, stage
    paid, stage
    paid, stage

Had Cy's installation caught up with Bo and then with Ann, it would have `status` instead, and no ruling could merge its history with the main one.

## Limits

### Data can change or go with no conflict

- **Recomputing overwrites whatever the application has stored in that field since.** If Bo's step set `price = double(cost)` and a user then edited a price, recomputing loses the edit, so save such values before you catch up.
- **If a step that was preferred or recomputed is overruled in turn, an overruled move or set can still take effect,** though it's listed as overruled. Where your rulings form such a chain, read both catch-up lists before you run them.
- **With rulings, installations that meet three or more branches in different orders can silently end up with different schemas or records, or fail to merge.** A step that was recorded as applied can also come back in a later list, so keep one main history, as shown above.
- **A field that both branches added or renamed alike can be dropped by either.** If Ann adds `backup = price` to keep it, and Bo adds the same as a scratch field and then drops it, Ann's installations lose `backup`, so give a scratch field a name of its own.
- **A change that both branches made in the same several steps is made once.** If both add `tmp = double(price)`, drop `price` and rename `tmp` to `price`, the price is doubled once, even if the steps have different ids.

### A merge can stop, or give a misleading reason

- **After an unsettled conflict, later ones can be hidden or have an untrue reason, and a good ruling can be refused.** Leave that ruling out to see the earlier conflict, settle that, and then put the ruling back.
- **A step that passes a group conflicts with any change that the other branch makes inside it,** even a rename or a new field. Pass the fields one by one where a function needs just a few.
- **A step can't be recomputed after a drop.** Overrule it instead, unless its conflict is one of those below that can't be settled.
- **Recomputing may need a free name at the top of the record.** A field that the step added to a passed group waits there while it's recomputed, under a name such as `b1/lifted-for/a1`, so don't give your own fields such names.
- **Branches can conflict with each other over recomputing a step of a third.** If a step has to be recomputed after steps of several branches, have the main history take those in before the step's own branch.
- **Catching up with the main history can take one more ruling.** If a ruling did the work of one of the installation's renames or moves, and the main history has since dropped that field, the two conflict as `:dropped` until you prefer the drop, which changes nothing in the main history.
- **An installation that ran only part of its branch can be shown a conflict between two of that branch's steps, or be refused until it finishes the branch.** Have it finish before it catches up, or if it's too late for that, try preferring the step that it has run.
- **A history that an earlier version of this package saved can meet a new conflict between two sets.** Rule on it as on any other, though in rare cases no ruling settles it.

### A conversion can fail

- **One route can fail on a record that the other converts.** If Bo adds a field that's recomputed after a step of Ann's, and then drops it, Ann's installations still call its function on their new values and Bo's don't, so have a function answer for those values too.
- **A group can't be copied to a field with `:field`.** Pass it to a function that returns it instead.

### Some conflicts can't be settled by any ruling

Installations that ran these steps can't catch up with each other, so merge two branches before you ship both. Here too, a step that passes a group reads each field in it.

- Two different steps share an id.
- One step drops a field that a set reads to change another, as with `drop fax` and `name = join(name, fax)`.
- Two different sets of one field both read it, as with `price = double(price)` and `price = add_tax(price)`.
- Two sets each read the other's field.
- One step sets a field, and a set of another field reads both fields, as with `tax = 0` and `total = add(tax, total)`.
- One set changes a field's type, and another copies that field to one whose type can't hold it.

A ruling's own work can lead to these too, where another ruling on the first conflict might not. That happens when a later step sets another field from one that an overruled step added, or drops or overwrites a field that's needed to recompute a step.

### Long branches are slow

- Each step is compared with each of the other branch's. Two branches of 2,000 steps merge in about a quarter of a second, and two of 20,000 in about 25 seconds.
- With a ruling for each of 2,000 conflicts, two branches of 2,000 steps merge in about half a second.
- If most pairs of steps conflict, the list of conflicts is as large, and a million take about 400 MB.
- A step that passes a group costs as much as one that passes each of its fields. So 2,000 that each pass 500 fields merge in about a second, with 100 MB.

## What's proved and what's tested

`stet prove` checks the proofs, and `stet test --scripts` runs the tests. core/meaning.stet defines what each action does to a record, and the proofs rest on that definition. They cover the calls that return. Each is about one merge, so none says that installations which catch up at different times, or with different partners, end up alike.

Whenever `merge` returns catch-up lists, it's proved that:
- Both installations end up with the same fields, each computed in the same way from the original record.
- No id appears twice in a branch followed by its catch-up list.
- Each of the other branch's ids is in the installation's own list, in its catch-up list or in `already_done`.
- A step that builds on its own field, as `total = add(tax, total)` and `address.city = f(address)` do, is always in the installation's own list or its catch-up list.

Every merge also checks, as it runs, that each catch-up list is valid for its schema and leads to the plan's, and panics if not.

Of `merge`'s conflicts, it's proved that:
- If one branch drops something that the other reads, even inside a group that it passes, both steps are listed as `:dropped`. No rename or other conflict can hide that. The exception is a read that the dropping branch made too, by the same step on the same fields. Which steps with different ids count as the same, and so which added fields are one field, is only tested.
- The list isn't empty, has the steps as they were written, is in order, and has no pair twice.
- When two steps with different ids are compared, one is only skipped if running it too would change nothing, or is impossible, as with the same move twice. Two that build on a field in the same way conflict.

With rulings, it's proved that:
- Each of the other branch's ids is in the installation's own list, in its catch-up list, in `already_done` or in `overruled`. It isn't proved that a step listed as done was done, or that an overruled step's work is gone.
- The list of conflicts isn't empty, has steps from the two lists that you passed, is in order, and has no pair twice.
- A drop of something that the other branch reads is listed as `:dropped` unless a ruling names the reading step, with the same exception as above. No unrelated step that's in both branches can hide it. This is only proved of steps that authors wrote, and not if both branches have the drop, the reading step, or any step that a ruling names or made, as they may after catching up.

Every merge with rulings checks, as it runs, that both installations end up with the same fields, computed in the same way, and run no id twice. It panics if not. The check is proved to miss no difference, but that it never panics is only tested.

Of schemas and records, it's proved that:
- `schema.after(steps)` has just the fields, groups and types that the steps leave, and nothing is ever inside a field.
- A Converter is set up to write just those fields and groups, each field from the source that the steps give it.
- For a group that's passed, it picks out just the fields and groups that are inside it before the step, sorted by path, as they are at that point.
- Given the values of a record's fields, it works out each new value as the steps say, and refuses a function's result that doesn't fit its type. It never skips a value that the converted record depends on. That's proved with the functions that this package's demo and scripts pass, and not with yours.
- A member that the schema doesn't have is refused, however deep its group is.
- If one type is judged to hold all of another's values, it does. That a step is refused when its copy or constant doesn't fit is only tested.

The proofs stop at the JSON itself. Joining names into paths and splitting them again, finding a field's value in the record, checking it against its type and putting it in the converted record, or in the object that a function gets for a group, are only tested, with each kind of type and with awkward names.

These are only tested, without rulings, by examples and on random branches against a separate model:
- Branches that keep out of each other's way do merge. A `merge` that found a conflict in every pair would pass the proofs.
- An adjusted step acts on the fields that its author meant.
- The first conflict's reason is true of its two steps.
- A field that both branches added in the same way counts as one, even after a conflict over its group's name.
- Swapping the branches swaps the answer, even if they use the same ids for different steps.
- Merging again with whole histories gives the answer for the new work, whether one side has caught up or both have.
- Three installations that catch up with each other in any order run no id twice, and agree once they've applied the same steps.

With rulings, the rules below are only tested, and **some of the [limits](#limits) are known exceptions to them.**
- A ruling that fits is carried out as it says, and one that doesn't is refused. Refusing every ruling would pass the proofs.
- No step takes effect twice, and only a step that a ruling overrules is undone. The model leaves out branches with steps that count as one, and rulings against a step that stands in another, which have examples.
- Swapping the branches swaps the answer, and neither the order of the rulings nor an unused one changes it.
- Merging again with whole histories and the same rulings gives the answer for the new work, and lists no step that a ruling made in a conflict. The tests allow for a drop after a ruling did a reading step's work, which NOTES.md describes.
- Catching up partway through a branch never silently changes the record that an installation ends with.
- Copying an unrelated step to both branches changes no answer.
- Installations that catch up only with the main history agree with it. Histories that an earlier version saved only have examples.
- A catch-up doesn't fail on a recomputed value that the converted record doesn't depend on.
- The list of conflicts that no ruling can settle is right for any two steps from a sample of each kind.

Building a schema from its fields, accepting good steps and records, and the other reasons to refuse bad ones are only tested too.
