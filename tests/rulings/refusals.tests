// Which fault a merge names when it has several.

import catchup { BadBranch, Ruling, rename }
import ../helpers/samples { Example, Sample }
import ../helpers/shorthand { a1_wins, add, b1_again, b1_wins, text, unfit }

test "of two faulty rulings, the one whose steps come first is named, in either order" {
  branches = Example(
    [add("x", text("1")), :drop("fax")],
    [add("x", text("2")), rename("fax", "f")],
    Sample([("fax", :text)], `{"fax":"1"}`),
  )
  later = Ruling.prefer("b2", over: "a2")
  for rulings in [[later, b1_again], [b1_again, later]] {
    expect branches.answer(rulings) == unfit(b1_again, :both_write)
  }
}

test "a bad left branch is named before a bad right one, and before a repeated pair" {
  branches = Example([:drop("fax")], [:drop("phone")], Sample([("name", :text)], `{"name":"Ada"}`))
  rulings = [a1_wins, b1_wins]
  expect branches.plan(rulings[..each(0, 2)]) fails BadBranch(bad)
    and "{bad}" == "left branch, step a1 (drop fax): fax doesn't exist"
}
