// Short lists of actions for random branches to draw from, so that their steps often meet.

import catchup { Action }

// Steps that keep adding the same two fields, and then reading or dropping them.
pub const add_actions: List<Action> = [
  :add("n", :json, :field("a")),
  :add("n", :json, :constant(:null)),
  :add("m", :json, :field("n")),
  :add("m", :json, :field("a")),
  :set("n", :json, :call("f", ["n"])),
  :add_group("m"),
  :move("n", "m"),
  :move("n", "m.n"),
  :move("m", "n"),
  :drop("n"),
  :drop("m"),
  :drop("a"),
]

// Steps that keep undoing each other, or doing the same thing.
pub const undo_actions: List<Action> = [
  :set("a", :json, :constant(:text("0"))),
  :set("a", :json, :call("f", ["a"])),
  :add("n", :json, :field("a")),
  :drop("n"),
  :move("a", "m"),
  :move("m", "a"),
  :move("g", "n"),
  :move("g.a", "h.a"),
  :add_group("g"),
  :drop("g"),
  :drop("g.k"),
  :drop("g.k.d"),
]

// Steps that keep changing and reading the same few fields, under the same few names.
pub const busy_actions: List<Action> = [
  :set("a", :json, :constant(:text("0"))),
  :set("a", :json, :call("f", ["a"])),
  :set("a", :json, :call("f", ["ab"])),
  :set("ab", :json, :call("g", ["h.e"])),
  :set("ab", :json, :constant(:null)),
  :set("n", :json, :call("g", ["n", "a"])),
  :set("n", :json, :call("f", ["a"])),
  :set("h.e", :json, :field("n")),
  :add("n", :json, :call("f", ["a"])),
  :add("n", :text, :field("a")),
  :add("m", :json, :call("g", ["n", "a"])),
  :add("m", :json, :call("f", ["ab"])),
  :add("h.n", :json, :field("m")),
  :move("a", "h.n"),
  :move("h.n", "a"),
  :move("ab", "n"),
  :move("n", "ab"),
  :move("h.e", "m"),
  :move("g", "h.n"),
  :move("h", "g.n"),
  :drop("n"),
  :drop("h"),
]

// Steps that keep passing the same few groups, and changing what's in them.
pub const group_actions: List<Action> = [
  :add("n", :json, :call("f", ["g"])),
  :add("g.n", :json, :call("f", ["g"])),
  :add("g.k.n", :json, :call("g", ["g.k", "a"])),
  :add("g.m", :json, :field("g.a")),
  :add("m", :json, :call("g", ["h", "g.n"])),
  :set("a", :json, :call("f", ["g.k"])),
  :set("a", :json, :constant(:null)),
  :set("g.a", :json, :call("f", ["g"])),
  :set("g.a", :json, :constant(:text("0"))),
  :set("g.n", :json, :call("f", ["g"])),
  :set("g.k.d", :json, :call("f", ["g.k.d"])),
  :set("h.e", :json, :call("f", ["g"])),
  :add_group("g.m"),
  :move("g.n", "n"),
  :move("g.k", "h.k"),
  :move("h.k", "g.k"),
  :move("g.a", "g.m"),
  :move("h", "m"),
  :drop("g.n"),
  :drop("g.k"),
]

// Steps that keep setting one field, often just as the other branch does.
pub const set_actions: List<Action> = [
  :set("a", :json, :constant(:text("0"))),
  :set("a", :json, :call("f", ["a"])),
  :set("a", :json, :call("f", ["ab"])),
  :set("ab", :json, :constant(:null)),
  :set("n", :json, :constant(:text("0"))),
  :set("n", :json, :call("f", ["n"])),
  :add("n", :json, :call("f", ["a"])),
  :move("a", "n"),
  :drop("n"),
]

// Steps that keep renaming fields to the same names and back, so that a ruling often does their
// work.
pub const rename_actions: List<Action> = [
  :move("a", "n"),
  :move("n", "a"),
  :move("ab", "n"),
  :move("n", "ab"),
  :move("n", "m"),
  :add("n", :json, :constant(:null)),
  :drop("a"),
  :drop("ab"),
  :drop("m"),
]
