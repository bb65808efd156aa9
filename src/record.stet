// The numbered record of what the class has been told, for those who missed it.
import shared_state { Queue, Table, Visitor }
import ./protocol { Entry, Notice }

pub const max_entries = 10_000
const recap_size = 20

// This leaves an id room in 32 bits, as a question's number has.
const id_limit = 1_000_000_000

pub fn new_id() -> Int { Random.below(id_limit) }

pub type Record {
  pub readonly id: Int,
  is_on_disk: Bool = false,
  pub readonly total: Size = 0,       // The latest entry's number.
  pub readonly saved: Size = 0,       // The latest that may be sent. With no disk, that's any.
  latest_question: Size = 0,          // The number of its entry.
  lines: Table<Int, Text> = Table(),  // By number, each with its ending.
  unsaved: Queue<Text> = Queue(),
  pub readonly unsaved_bytes: Int = 0,
}

pub spec fn Record.line(self, number: Int) -> Text? { @lines.get(number) }

// Begins a record that's only in memory.
pub fn Record.new(id: Int) -> Record { Record { id } }

// Carries on with a record that's on disk. `skipped` is how many entries come before `lines`.
pub fn Record.resume(id: Int, skipped: Size, lines: [Text]) -> Record {
  var record = Record { id, total: skipped, saved: skipped }
  for line in lines { record.add(line) }
  record.is_on_disk = true
  record
}

pub fn Record.visit_tables(edit self, edit visitor: Visitor) {
  @lines.visit(edit visitor)
  @unsaved.visit(edit visitor)
}

// Takes in a notice that's going to the whole class.
pub fn Record.note(edit self, notice: Notice) {
  // Each question, answer and remark is the next entry, word for word, and nothing else is one.
  claim if notice is :question(_, _) | :answer(_, _, _) | :remark(_) {
    @total == old @total + 1 and @line(@total) == notice.line()
  } else {
    identical(self, old self)
  }

  // No other entry changes while it's among the latest 10,000.
  claim every number: Int {
    if @total - 10_000 < number <= old @total { @line(number) == (old self).line(number) }
  }

  if notice is not :question(_, _) | :answer(_, _, _) | :remark(_) { return }
  @add(notice.line())
  if notice is :question(_, _) { @latest_question = @total }
}

fn Record.add(edit self, line: Str) {
  @total += 1
  @lines.put(@total, line)
  @lines.remove(@total - max_entries)
  if @is_on_disk {
    @unsaved.push_back(line)
    @unsaved_bytes += line.size
  } else {
    @saved = @total
  }
}

// The entry that has to be saved before anyone is sent this notice, which has just been made. A
// question that's repeated to someone who joins needn't wait for what has been said since.
pub fn Record.entry_shown_by(self, notice: Notice) -> Size {
  match notice {
    :question(_, _) => @latest_question
    :answer(_, _, _) | :remark(_) | :recap(_, _, _) => @total
    else => 0
  }
}

pub fn Record.unsaved_count(self) -> Int { @total - @saved }

// The entries after `saved`.
pub fn Record.unsaved_lines(self) -> List<Text> {
  var lines = List<Text>()
  @unsaved.each(line => lines.push(line))
  lines
}

// Records that the first `count` of them would now survive a power cut.
pub fn Record.mark_saved(edit self, count: Size) {
  for _ in 0..count {
    line = @unsaved.pop_front() else panic("only unsaved entries are saved")
    @unsaved_bytes -= line.size
  }

  @saved += count
}

// The reply to `RECAP after`.
pub fn Record.recap(self, after: Int) -> Notice {
  // It has the first 20 of the latest 10,000 entries that come after that one, or all of those.
  claim result is :recap(id, total, entries)
    and id == @id
    and total == @total
    and entries.size == min(20, max(0, total - max(max(after, 0), total - 10_000)))
    and every i in 0..entries.size {
      entries[i].number == max(max(after, 0), total - 10_000) + 1 + i
        and @line(entries[i].number) == entries[i].line
    }

  dropped = max(@total - max_entries, 0)
  skipped = after.clamp(dropped, @total)
  entries = List.filled_by(min(@total - skipped, recap_size), i => {
    number = skipped + i + 1
    Entry { number, line: @lines.at(number) }
  })

  :recap(@id, @total, entries)
}
