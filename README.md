# catchup

Two developers each add migrations to the same record schema, and installations may have run either set. Give this package the common schema and both lists of steps. It returns a catch-up list for each branch, with the steps adjusted to follow the other's renames and moves, or else the pairs of steps that conflict.

Add it to a program with `stet add PATH/TO/catchup you/catchup`, and then:

```stet
import json
import you/catchup { Schema, Step }

fn functions(name: Str, arguments: [json.Tree]) -> json.Tree? {
  match (name, arguments) {
    ("upper", [:text(text)]) => :text(text.upper_ascii())
    else => none
  }
}

fn main() {
  common = Schema([("name", :text), ("address.city", :text)])
  ann = [Step { id: "ann-1", action: catchup.rename("address", "home") }]
  bo = [Step { id: "bo-1", action: :set("address.city", :text, :call("upper", ["address.city"])) }]

  match catchup.merge(common, ann, bo) {
    :conflicts(conflicts) => for conflict in conflicts { Console.print("{conflict}") }
    :merged(plan) => {
      // plan.left is for an installation that ran Ann's steps, and plan.right for Bo's.
      for step in plan.left.steps { Console.print("{step}") }

      converter = plan.left.converter()
      stored = json.parse(`{"name":"Ada","home":{"city":"Oslo"}}`).tree()
      Console.print(converter.convert(stored, functions).json())
    }
  }
}
```

That prints:

    bo-1 (set home.city: text = upper(home.city))
    {"home":{"city":"OSLO"},"name":"Ada"}

demo/main.stet is a longer example, with both installations and a conflict.

## Schemas and steps

A record is a JSON object, and a nested object is a *group*. A path joins names with dots. Inside a name, write a dot as `~1` and a tilde as `~0`. A field's type is `:bool`, `:int`, `:number`, `:text`, `:json` (any value), `:list(type)` or `:optional(type)`.

| Action | Reads | Writes | Removes |
|-|-|-|-|
| `:add(path, type, source)`, for a new field | the source's fields | path | |
| `:set(path, type, source)`, for an existing one | the source's fields | path | |
| `:add_group(path)` | | path | |
| `:move(from, to)` or `rename(from, name)`, for a field or a group | from | to | from |
| `:drop(path)`, for a field or a group | | | path |

A source is `:constant(value)`, `:field(path)` or `:call(name, paths)`, which calls a pure function of yours. An action's `reads()`, `writes()` and `removes()` give those columns. Save steps with `json.encode_deep`, and read them with `json.decode_strict<List<Step>>`.

Each step has an id. Keep it when you copy a step to the other branch, and give different steps different ids.

`schema.after(steps)` checks one list and returns the schema that it leads to, and `Converter(schema, steps)` runs it on records.

## Catching up

A catch-up list is for an installation that has run all of the list that you passed. It has the `steps` to run, and the ids of the other branch's steps that are `already_done` under another id, as when both branches dropped the same field. Record both as applied. To merge again later, pass each branch's whole history, including its catch-up steps. An id that was `already_done` is then listed there again.

## Conflicts

A conflict has both steps, as their authors wrote them, and a reason.

| Reason | The two steps |
|-|-|
| `:dropped` | One drops something that the other reads, writes, moves or adds to. |
| `:stale_read` | One changes a field that the other reads. |
| `:both_write` | Both change the same field, or put different things at the same path. |
| `:both_move` | Both move the same thing, to different places. |
| `:cycle` | Each moves a group into the other's. |
| `:same_id` | They have one id, but don't do the same thing at the same point. |

Mend the first conflict first. Later ones may follow from it, and it can hide others. It can't hide the drop of a field that's read.

Each step is compared with each of the other branch's. Two branches of 2,000 steps merge in about a quarter of a second, and two of 20,000 in about 25 seconds. If most of their pairs conflict, the list of conflicts is as large: a million take about 400 MB.

## What's proved and what's tested

The proofs speak of a path's *content*, by the account of each action in core/meaning.stet: which original field or constant it holds, or which function of which arguments, and with what type. They cover the calls that return.

Whenever `merge` returns catch-up lists, it's proved that:
- Both routes leave the same content at every path, and lead to the plan's schema.
- No id appears twice in a branch followed by its catch-up list.
- Each of the other branch's ids is in the installation's own list, in its catch-up list or in `already_done`.
- A step that builds on its own field, as `total = add(tax, total)` does, is always in the installation's own list or its catch-up list.

Of conflicts, it's proved that:
- If one branch drops something that the other reads, `merge` lists both steps as `:dropped`, whatever either has renamed it to, and whatever else conflicts. The exception is a read that the dropping branch made too, by the same step on the same fields. Working out which steps with different ids are the same is only tested, and that decides both this exception and whether a field that both branches added is one field.
- The list isn't empty, has the steps as they were written, is in order, and has no pair twice.
- When two steps with different ids are compared, one is only skipped if it's the same move as the other, or if running it too would change nothing. Two that build on a field in the same way conflict.

Of schemas and records, it's proved that:
- `schema.after(steps)` has just the fields, groups and types that the account gives, and nothing is ever inside a field.
- A Converter is set up to write just those fields and groups, each field with the content that the account gives.
- Given the values of a record's fields, it works out the value that each content stands for, and refuses a function's result that doesn't fit its type. That's proved with the functions that this package's demo and script pass, and not with yours.
- A member that the schema doesn't have is refused, however deep its group is.
- A type that's said to include another holds all of its values.

The proofs stop at the JSON itself. Joining names into paths and splitting them again, finding a field's value in the record, checking it against its type and putting it in the converted record are only tested, with each kind of type and with awkward names.

Every merge checks, as it runs, that each catch-up list is valid for its schema, and that both lead to the same one.

These are only tested, by examples and on random branches against a separate model:
- Branches that keep out of each other's way do merge. A `merge` that found a conflict in every pair would pass the proofs.
- An adjusted step acts on the fields that its author meant.
- The first conflict's reason is true of its two steps.
- A field that both branches added in the same way counts as one, even after a conflict over its group's name.
- Swapping the branches swaps the answer, even if they use the same ids for different steps.
- Merging again with whole histories gives the answer for the new work, whether one side has caught up or both have.
- Three installations that catch up with each other in any order run no id twice, and agree once they've applied the same steps.

Building a schema from its fields, accepting good steps and records, and the other reasons to refuse bad ones are only tested too.
