// Merges 2,000 steps that each pass a group of 500 fields with 2,000 that rename it, and converts a
// record down both routes.
import catchup { Converter, Schema, Step, Type }
import json { Tree }

const size = 2_000
const width = 500

fn count(_name: Str, arguments: [Tree]) -> Tree? {
  :object(members) = arguments[0] else return none
  json.from_int(members.names.size)
}

fn main() {
  names = List.filled_by(width, i => "g0.f{i}")
  common = Schema(names.map(name => (name[..], Type.optional(:int))))
  left = List.filled_by(size, i => Step { id: "l{i}", action: :move("g{i}", "g{i + 1}") })
  right = List.filled_by(size, i => Step {
    id: "r{i}",
    action: :add("n{i}", :int, :call("count", ["g0"])),
  })

  start = Clock.monotonic()
  :merged(plan) = catchup.merge(common, left, right) else panic("the branches conflict")
  merged = Clock.monotonic()
  Console.print("merged in {merged - start}")

  for (own, catch_up) in [(left, plan.left), (right, plan.right)] {
    stored = Converter(common, own).convert(json.from_members([]), count)
    converted = catch_up.converter().convert(stored, count)
    for i in 0..size {
      if converted.at("n{i}").as_int() != width { panic("a function wasn't given every field") }
    }
  }

  Console.print("converted down both routes in {Clock.monotonic() - merged}")
}
