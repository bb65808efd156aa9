// The numbered record of what the class has been told, for those who missed it.
import shared_state { Table, Visitor }
import ./protocol { Entry, Notice }

pub const max_entries = 10_000
const recap_size = 20

// This leaves an id room in 32 bits, as a question's number has.
const id_limit = 1_000_000_000

pub fn new_id() -> Int { Random.below(id_limit) }

pub type Record {
  pub readonly id: Int,
  pub readonly total: Size = 0,       // The latest entry's number.
  lines: Table<Int, Text> = Table(),  // By number, each with its ending.
}

pub fn Record.new(id: Int) -> Record { Record { id } }

pub fn Record.visit_tables(edit self, edit visitor: Visitor) { @lines.visit(edit visitor) }

// Takes in a notice that's going to the whole class.
pub fn Record.note(edit self, notice: Notice) {
  if notice is not :question(_, _) | :answer(_, _, _) | :remark(_) { return }
  @total += 1
  @lines.put(@total, notice.line())
  @lines.remove(@total - max_entries)
}

// The reply to `RECAP after`.
pub fn Record.recap(self, after: Int) -> Notice {
  dropped = max(@total - max_entries, 0)
  skipped = after.clamp(dropped, @total)
  entries = List.filled_by(min(@total - skipped, recap_size), i => {
    number = skipped + i + 1
    Entry { number, line: @lines.at(number) }
  })

  :recap(@id, @total, entries)
}
