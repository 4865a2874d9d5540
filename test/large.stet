// Merges two branches of 2,000 steps on a schema of 2,000 fields, and converts records down both.
import catchup { Converter, Schema, Step, Type }
import json { Tree }

const size = 2_000

fn add_one(_name: Str, arguments: [Tree]) -> Tree? { json.from_int(try arguments[0].as_int() + 1) }

fn main() {
  names = List.filled_by(size, i => "old.f{i}")
  common = Schema(names.map(name => (name[..], Type.int)))
  left = List.filled_by(size, i => Step { id: "l{i}", action: :move(names[i], "new{i}") })
  right = List.filled_by(size, i => Step {
    id: "r{i}",
    action: :set(names[i], :int, :call("add_one", [names[i]])),
  })

  start = Clock.monotonic()
  :merged(plan) = catchup.merge(common, left, right) else panic("the branches conflict")
  merged = Clock.monotonic()
  Console.print("merged in {merged - start}")

  routes = [
    (Converter(common, left), plan.left.converter()),
    (Converter(common, right), plan.right.converter()),
  ]

  for n in 0..100 {
    var record = json.from_members([])
    for i in 0..size { _ = record.put_at(["old", "f{i}"], json.from_int(n + i)) }
    for (own, catch_up) in routes {
      converted = catch_up.convert(own.convert(record, add_one), add_one)
      for i in 0..size {
        if converted.at("new{i}").as_int() != n + i + 1 { panic("a field has the wrong value") }
      }
    }
  }

  Console.print("converted 400 times in {Clock.monotonic() - merged}")
}
