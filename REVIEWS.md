# Reviews

Of the bugs below, 2, 4 and 5 of the first review are still open. The others are fixed, or are ruled out by keeping one main history, as README.md shows. One more is known, which is akin to bug 5:

- **An installation that ran only part of its branch can be refused by the main history.** a1 sets `x = f(y)`, and a2 and b1 both set `y = null`. c1 adds `n = f(x)`, and c2 drops `n`. The rulings recompute a1 after b1 and c1 after a1, and prefer c2 over a1. The main history takes in A, B and C. An installation that ran only c1 is then refused, as needing the id `c1/redone-for/a1`. It can catch up once it has run c2.

## 2027-01-07, at 4734278

I called the package from a program that isn't committed. It ran several hundred thousand random merges, with rulings and passed groups, between two and three installations, some of which caught up part of the way through a branch. I also tried awkward names, numbers at the edge of an int, saved steps, a record of 50,000 fields and 2,000 rulings on one step.

Nothing panicked or was slow, and the two routes of one merge always gave the same record. I found no bug without rulings. Each bug below needs one.

### Bugs

**1. A later merge skips a step and gives the wrong value, with no conflict, even against a ruling.** The schema has the int `price`, and the record is `{"price":10}`. Ann's a1 sets `price = double(price)`, and Bo's b1 sets `price = 7`. The ruling is to recompute a1 after b1. A shop that ran a1 catches up with Bo, and so has the history a1, b1, a1/redone-for/b1. Ann, who hasn't caught up, then writes a2, `price = 7`. Merge the shop's history with a1, a2.
- Right: b1 and a2 conflict, as they do for Bo's installation, which has applied the same steps in the order b1, a1. With a second ruling, to prefer a2 over b1, `price` is 7, as it is for Bo's. Ann wrote a2 after a1, and nothing overrules it (NOTES.md, rule 4).
- It did: merged, with or without the second ruling, and listed the rulings as unused. The shop is told that a2 is already done, and keeps 14. Ann's installation runs a1/redone-for/b1, which doubles her 7 to 14. So the price depends on which installation she merges with. If a2 sets 8 instead, the conflict is reported.

**2. A step that's listed as overruled still writes its field.** The schema has the ints `cost`, `price` and `total`, and the record is `{"cost":1,"price":50,"total":999}`. Ann's a1 sets `price = double(cost)`, and a2 sets `total = 0`. Bo's b1 sets `total = double(price)`, and b2 sets `cost = add_one(cost)`. The rulings, each for the first conflict that's left, are: recompute b1 after a1, recompute a1 after b2, prefer a2 over b1, and prefer b2 over a2.
- Right: a refusal, as `:lost(total)`. Both steps that set `total` are overruled, and every installation has overwritten the 999.
- It did: merged, and listed both b1 and a2 as overruled. But Ann's list runs b1/redone-for/a1/redone-for/b2, and `total` ends as 8 on both routes, which is b1's value.

**3. Copying an unrelated step to both branches hides the drop of a field that's read.** The schema has the texts `name` and `fax`. Ann's a1 renames `name` to `telefax`, and a2 drops `fax`. Bo's b1 renames `fax` to `telefax`, and b2 renames it back. Both branches end with the same step s1, which adds `z = "0"`. The ruling is to prefer a1 over b1.
- Right: a2 and b2 conflict, as `:dropped`, since no ruling names b2 and nobody has caught up. That's rule 5 in NOTES.md, and its own example. It's also the answer without s1, or with s1 first.
- It did: merged, and Bo's installation drops `fax`.

**4. A good ruling is refused for a false reason, which hides the conflict that needs settling.** The schema has the text `state`. Ann's a1 adds `status = "new"`, Bo's b1 adds `status = "paid"`, and Cy's c1 renames `state` to `status`. The rulings are to keep both a1 and b1, with the name `billing`, and to keep both a1 and c1, with the name `shipping`. Bo catches up with Ann, and then his history is merged with c1.
- Right: b1 and c1 conflict, as they do if c1 is an add. With a ruling for that pair too, the refused ruling is accepted.
- It did: failed with `can't keep both a1 and c1, with the name "shipping" for c1's: it doesn't fit their conflict, in which each moves a group into the other`. There are no groups. The same rulings merge Ann's history with Cy's, so the user may be told to mend a ruling that an installation has caught up by.

**5. Two steps of one branch are listed as conflicting, after every conflict was settled.** The schema has the text `fax`. Ann's a1 adds `line = f(fax)`, a2 drops `fax`, and a3 sets `line = trim(line)`. Bo's b1 sets `fax = clean(fax)`. The rulings prefer b1 over a1, a2 over b1, and b1 over a3, and they merge the two branches. A shop that ran only a1 and a2 catches up with Bo, and then its history is merged with Ann's, whether or not she has caught up.
- Right: a merge, with a3 overruled, since a ruling says so.
- It did: listed a1 and a3 as `:dropped`. Ann wrote both, and neither drops anything. A further ruling, to prefer a1 over a3, gets past it.

### For the owner to decide

Each of these was tried, and is either documented or not ruled out.
- **Recomputing overwrites what the application has stored since.** If Bo's step set `price = double(cost)`, and a user then edited a price to 555, recomputing that step replaces the 555. README.md doesn't warn of it.
- **With three branches, a step that was recorded as applied can come back in a later catch-up list.** a1 and b1 both add `n = f(a)`, so Ann records b1 as already done. Cy's c1 renames `old` to `n`, and he catches up with Bo, keeping both, with the name `k` for b1's. Ann then merges with Cy, keeping both, with the name `j` for a1's. Her list runs b1, and she gets both `j` and `k`. A caller that skips the ids that it has recorded would end up with the wrong schema.
- **Adding `address.country` against `label = format(address)` can only be settled by dropping one of the two fields,** with whatever was stored in it. This is the open question in NOTES.md.
- **Some plain conflicts can't be settled at all,** such as `drop fax` against `name = join(name, fax)`. Those installations can never catch up. README.md lists these.
- **A field that both branches added alike is lost if either drops it, and a doubling that both made in the same several steps is made once.** Neither gives a conflict. README.md warns of both, and the owner has made them rules.

## 2027-01-07, at c431f91

I looked where the review above didn't, again from a program that isn't committed. That review's bugs are still there, and I don't repeat them. I ran a few million random cases, and tried these by hand or at random:
- Functions that have no answer for some arguments, which gave bug 1.
- Installations that met three branches in different orders, and were then merged with each other, which gave bugs 2 and 3.
- Where each field ends up, and which step wrote it last, when a step that stands in one ruling is overruled by another. Most of what that found is bug 2 above, or the first point for the owner below.
- Catch-up lists that were only run partway, two authors who catch up with old copies of each other's history, and leaving out the rulings that a second merge of two branches lists as unused. These showed nothing wrong.
- Rule 9, against the package at f3b09e7, before groups could be passed. It gave the same lists, conflicts, refusals and records for 450,000 pairs of branches.
- Saving and running odd constants such as `1e400` and `-0`, names such as `0` and `-`, and random branches of up to 1,900 steps with up to 227,000 conflicts. Nothing was wrong or slow.

Nothing panicked, and I found no bug without rulings.

### Bugs

**1. After two recomputes of one step, one branch's installations can't convert their records.** The schema has the ints `start` and `end`, and the record is `{"start":10,"end":25}`. Ann's a1 sets `start = to_ms(start)`, and a2 sets `end = to_ms(end)`, each of which multiplies by 1,000. Bo's b1 adds `length = span(start, end)`, which subtracts, and has no answer if the end is before the start. The rulings are to recompute b1 after a1, and after a2. It takes both to settle the conflicts and keep `length`.
- Right: both installations get `{"end":25000,"length":15000,"start":10000}` (NOTES.md, rule 2). The record is good, and so are the arguments that `span` gets before Ann's steps and after them.
- It did: merged, and Ann's installation gets that record. Bo's list is a1, b1/redone-for/a1, a2, b1/redone-for/a2, so it calls `span(10000, 25)`, for a value that it's about to overwrite. The conversion fails with `step b1/redone-for/a1: span gave no result`.

**2. Two installations that applied the same steps by the same rulings get different schemas, and then can't be merged.** The schema has the text `paid`, and the record is `{"paid":"yes"}`. Ann's a1 adds `status = f(paid)`, Bo's b1 adds `status = "new"`, and Cy's c1 sets `paid = "no"`. The rulings are to keep both a1 and b1, with the name `stage`, and to prefer c1 over a1. Ann catches up with b1 and then c1. Cy catches up with b1 and then a1.
- Right: Bo's field has one name on both, as each has applied b1 and c1 with a1 overruled. Failing that, merging their histories brings them together.
- It did: all four merges succeeded, but Ann has `{"paid":"no","stage":"new"}` and Cy has `{"paid":"no","status":"new"}`. Merging their histories lists b1 as conflicting with b1, as `:same_id`, and each kind of ruling on that pair is refused.

**3. Two installations that agree can't be merged, since a step is listed as conflicting with itself.** The schema has the ints `cost` and `price`. Ann's a1 sets `price = double(cost)`, Bo's b1 sets `cost = 5`, and Cy's c1 sets `price = triple(cost)`. The rulings are to recompute a1 after b1, to recompute c1 after b1, and to prefer c1 over a1. Ann catches up with b1 and then c1, and Cy with b1 and then a1. Both now have `{"cost":5,"price":15}`. Merge their histories.
- Right: a merge that leaves both as they are. Every conflict has its ruling, and b1 is the same step in both histories.
- It did: listed `b1 (set cost: int = 5) conflicts with b1 (set cost: int = 5): both write to the same path`. Each kind of ruling on that pair is refused, so neither can catch up with the other's history. It also happens with nothing but recomputes, if c1 sets `price = g(price)` and is recomputed after a1 and after b1.

### For the owner to decide

- **An overruled move comes back if the step that was preferred is overruled too, but it's still listed as overruled.** Ann's a1 moves `fax` to `contact.fax`. Bo's b1 renames `fax` to `telefax`, and b2 drops `contact`. Prefer a1 over b1, and b2 over a1. Both moves are listed as overruled, yet the field ends as `telefax`. That may be the best place for it, but README.md doesn't say that it can happen. It needs no recompute, unlike bug 2 in the review above.
- **With three branches, a step that was listed as overruled can run later,** as one that was already done can in the review above. Ann's a1 sets `x = f(y)`, Bo's b1 adds `n = g(x)`, and Cy's c1 sets `x = h(z)`. Recompute b1 after a1, prefer c1 over b1, and prefer a1 over c1. Ann catches up with b1 and then c1, and has `n`. Cy catches up with b1 and then a1, and records b1 as overruled. When he then catches up with Ann, his list runs b1. If Bo catches up with Ann and is merged with Cy before that, the ruling to prefer a1 over c1 is refused as `:lost(n)`, though both of the others have caught up by it.
