// Chooses the ruling for each cell of the grid that has one, has it carried out, and keeps track of
// which were used or refused.

import ./histories
import ./lanes { Cell, Lane }
import ./rulings { Refusal, Ruling, Rulings }
import ./schemas { Schema }
import ./settling { Site }
import ./stand_ins
import ./steps { Step }

pub type Referee {
  common: read Schema,
  pub readonly book: read Rulings,
  left: Side,
  right: Side,
  any_passes_group: Bool,  // Whether any step of either branch does.

  // The rulings that name the row that's being crossed, and the columns as they enter it.
  on_row: read Map<Text, Ruling>? = none,
  above: List<Lane> = [],

  pub readonly used: Set<Ruling> = Set(),
  pub readonly refusals: List<Refusal> = [],
}
  claim if @book.is_empty() { @on_row is none }

// `replaced` has the sets that have a stand-in in the other history.
type Side { history: [Step], listed_as: List<Size>, replaced: Set<Text> }

fn Side.new(history: [Step], other: [Step], book: Rulings, edit own: [Lane]) -> Side {
  claim if book.is_empty() { identical(own, old own) }

  replaced: Set<Text> = if book.is_empty() {
    Set()
  } else {
    stand_ins.admit(edit own, history, other)
  }

  Side { history, listed_as: histories.listed_as(history, book), replaced }
}

// The id by which a ruling would name this lane.
fn Side.id(self, at: Size) -> Str { @history[@listed_as[at]].id }

// Gets the lanes ready to be crossed.
pub fn Referee.start(
  common: Schema,
  left: [Step],
  right: [Step],
  book: Rulings,
  edit rows: [Lane],
  edit columns: [Lane],
) -> Referee {
  claim if book.is_empty() {
    result.book.is_empty() and identical(rows, old rows) and identical(columns, old columns)
  }

  Referee {
    common,
    book,
    left: Side(left, right, book, edit rows),
    right: Side(right, left, book, edit columns),
    any_passes_group: lanes.any_passes_group(rows) or lanes.any_passes_group(columns),
  }
}

pub fn Referee.start_row(edit self, row: Size, columns: [Lane]) {
  id = @left.id(row)
  @on_row = @book.on(id)

  // Only a name has to be looked up in what came before, and this copy is slow to make.
  @above = if @book.any_on(id, ruling => @may_need_free_name(ruling)) { copy columns } else { [] }
}

// Recomputing needs one if it lifts a field out of a group that's passed.
fn Referee.may_need_free_name(self, ruling: Ruling) -> Bool {
  match ruling {
    :prefer(_, _) => false
    :keep_both(_, _, _) => true
    :recompute(_, _) => @any_passes_group
  }
}

// A ruling on two steps that share an id isn't carried out, and is refused later if they conflict.
pub inline fn Referee.ruling_for(self, cell: Cell) -> read Ruling? {
  claim if @book.is_empty() { result is none }

  ruling = try (try @on_row).get(@right.id(cell.right))
  if ruling.ids().0 == ruling.ids().1 { none } else { ruling }
}

// Takes two lanes past each other by their ruling. Returns false if it's refused.
pub fn Referee.carry_out(
  edit self,
  ruling: Ruling,
  edit row: Lane,
  edit column: Lane,
  cell: Cell,
) -> Bool {
  site = Site {
    cell,
    common: @common,
    left: @left.history[..cell.left],
    right: @right.history[..cell.right],
    above: @above,
  }

  is_used = (if ruling.ids().0 == @left.id(cell.left) {
    settling.settle(ruling, edit row, edit column, site)
  } else {
    settling.settle(ruling, edit column, edit row, site)
  }) catch objection {
    @refusals.push(Refusal(cell.left, cell.right, ruling, objection))
    @used.add(ruling)
    return false
  }

  if is_used { @used.add(ruling) }
  true
}

// Does what the rulings still ask for, once the whole grid has been crossed.
pub fn Referee.finish(edit self, edit rows: [Lane], edit columns: [Lane]) {
  @used.extend(stand_ins.restore(edit rows, @left.replaced, @book))
  @used.extend(stand_ins.restore(edit columns, @right.replaced, @book))
}
