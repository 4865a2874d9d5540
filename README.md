# catchup

Two developers each add migrations to the same record schema, and installations may have run either set. Give this package the common schema and both lists of steps. It returns a catch-up list for each branch, with the steps adjusted to follow the other's renames and moves, or else the pairs of steps that conflict.

Add it to a program with `stet add PATH/TO/catchup you/catchup`, and then:

```stet
import json
import you/catchup { Schema, Step }

fn functions(name: Str, arguments: [json.Tree]) -> json.Tree? {
  match (name, arguments) {
    ("upper", [:text(text)]) => :text(text.upper_ascii())
    else => none
  }
}

fn main() {
  common = Schema([("name", :text), ("address.city", :text)])
  ann = [Step { id: "ann-1", action: catchup.rename("address", "home") }]
  bo = [Step { id: "bo-1", action: :set("address.city", :text, :call("upper", ["address.city"])) }]

  match catchup.merge(common, ann, bo) {
    :conflicts(conflicts) => for conflict in conflicts { Console.print("{conflict}") }
    :merged(plan) => {
      // plan.left is for an installation that ran Ann's steps, and plan.right for Bo's.
      for step in plan.left.steps { Console.print("{step}") }

      converter = plan.left.converter()
      stored = json.parse(`{"name":"Ada","home":{"city":"Oslo"}}`).tree()
      Console.print(converter.convert(stored, functions).json())
    }
  }
}
```

That prints:

    bo-1 (set home.city: text = upper(home.city))
    {"home":{"city":"OSLO"},"name":"Ada"}

demo/main.stet is a longer example, with both installations and a conflict.

## Schemas and steps

A record is a JSON object, and a nested object is a *group*. A path joins names with dots. Inside a name, write a dot as `~1` and a tilde as `~0`. A field's type is `:bool`, `:int`, `:number`, `:text`, `:json` (any value), `:list(type)` or `:optional(type)`.

| Action | Reads | Writes | Removes |
|-|-|-|-|
| `:add(path, type, source)`, for a new field | the source's fields | path | |
| `:set(path, type, source)`, for an existing one | the source's fields | path | |
| `:add_group(path)` | | path | |
| `:move(from, to)` or `rename(from, name)`, for a field or a group | from | to | from |
| `:drop(path)`, for a field or a group | | | path |

A source is `:constant(value)`, `:field(path)` or `:call(name, paths)`, which calls a pure function of yours. An action's `reads()`, `writes()` and `removes()` give those columns. Save steps with `json.encode_deep`, and read them with `json.decode_strict<List<Step>>`.

Each step has an id. Keep it when you copy a step to the other branch, and give different steps different ids.

`schema.after(steps)` checks one list and returns the schema that it leads to, and `Converter(schema, steps)` runs it on records.

## Catching up

A catch-up list is for an installation that has run all of the list that you passed. It has the `steps` to run, and the ids of the other branch's steps that are `already_done` under another id, as when both branches dropped the same field. Record both as applied. To merge again later, pass each branch's whole history, including its catch-up steps.

## Conflicts

A conflict has both steps, as their authors wrote them, and a reason.

| Reason | The two steps |
|-|-|
| `:dropped` | One drops something that the other reads, writes, moves or adds to. |
| `:stale_read` | One changes a field that the other reads. |
| `:both_write` | Both change the same field, or put different things at the same path. |
| `:both_move` | Both move the same thing, to different places. |
| `:cycle` | Each moves a group into the other's. |
| `:same_id` | They have one id, but don't do the same thing at the same point. |

Mend the first conflict first. Later ones may follow from it, and it can hide others, though not the drop of a field that's read.

Each step is compared with each of the other branch's. Two branches of 2,000 steps merge in about a quarter of a second, and two of 20,000 in about 25 seconds.

## What's proved and what's tested

Whenever `merge` returns catch-up lists, it's proved that:
- Both routes leave the same content at every path: the same original field or constant, or the same function of the same arguments, with the same type. That's by the account of each action in core/meaning.stet. That a Converter follows that account is only tested.
- No id appears twice in a branch followed by its catch-up list.
- Each of the other branch's ids is in the installation's own list, in its catch-up list or in `already_done`.

It's also proved that when a drop is compared with a step that reads the dropped path, or anything inside it, they conflict.

Every merge checks, as it runs, that each catch-up list is valid for its schema, and that both lead to the same one.

These are only tested, by examples and on random branches against a separate model:
- Each drop of a field that the other branch reads is named with its reader, across any renames.
- An adjusted step acts on the fields that its author meant.
- Branches that keep out of each other's way do merge.
- Swapping the branches swaps the answer, and merging again after catching up leaves nothing to run.

Refusing bad schemas, steps and records is only tested too.
