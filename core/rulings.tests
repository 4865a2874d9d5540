test "rulings can be saved as JSON" {
  saved = `[{"prefer":["a1","b1"]},{"keep_both":["a2","b2","billing"]},{"recompute":["b3","a3"]}]`
  rulings = json.decode_strict<List<Ruling>>(saved)
  expect rulings.map(ruling => "{ruling}") == [
    "prefer a1 over b1",
    `keep both a2 and b2, with the name "billing" for b2's`,
    "recompute b3 after a3",
  ]
  expect json.encode_deep(rulings) == saved
}

test "a ruling is found by its two ids, in either order" {
  ruling = Ruling.recompute("b", after: "a")
  rulings = Rulings([ruling, :prefer("a", over: "c")])
  expect rulings.between("a", "b") == ruling and rulings.between("b", "a") == ruling
  expect rulings.between("b", "c") is none
}

test "two rulings for one pair are refused, and the same one is named in either order" {
  (one, other) = (Ruling.prefer("a", over: "b"), Ruling.keep_both("b", "a", name: "n"))
  for rulings in [[one, other], [other, one], [one, one]] {
    expect Rulings(rulings) fails BadRuling { ruling: :prefer("a", "b"), objection: :repeated_pair }
  }
}

test "a made step's id leads back to its ruling, whatever the ids are" (a: Text, b: Text) {
  ruling = Ruling.recompute(b, after: a)
  id = ruling.id_for(:redone, b)
  expect Rulings([ruling]).that_made(id) == ruling
  expect empty().that_made(id) is none

  // A ruling can act on a step that was made for its second step.
  if a != b {
    other = Ruling.prefer("c{a}{b}", over: a)
    expect Rulings([ruling, other]).that_made(other.id_for(:undone, id)) == other
  }
}
