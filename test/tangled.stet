// Merges two branches of 2,000 moves, which keep putting the same three groups inside each other.
import catchup { Action, Schema, Step }

const size = 2_000

fn repeated(prefix: Str, actions: [Action]) -> List<Step> {
  List.filled_by(size, i => Step { id: "{prefix}{i}", action: actions[i % actions.size] })
}

fn main() {
  common = Schema([("a.x", :int), ("b.x", :int), ("c.x", :int)])
  left = repeated("l", [
    :move("a", "c.c"),
    :move("c", "a"),
    :move("b", "a.c.d"),
    :move("a.c.d", "c"),
    :move("a.c", "b"),
  ])
  right = repeated("r", [:move("c", "b.a"), :move("b", "c"), :move("c.a", "b")])

  start = Clock.monotonic()
  :conflicts(found) = catchup.merge(common, left, right) else panic("the branches merge")
  Console.print("found {found.size} conflicts in {Clock.monotonic() - start}")
}
