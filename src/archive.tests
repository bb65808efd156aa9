import sim { Sim }
import system { FakeDisk }

fn disk_with_folder() -> FakeDisk {
  var disk = FakeDisk.new()
  disk.files["class/notes.txt"] = []
  disk
}

with Fs, Disk, FileInfo, FileControl = disk_with_folder()

fn remarks(after: Int, last: Int) -> List<Text> {
  List.filled_by(last - after, i => "TEACHER {after + i + 1}\n")
}

// Ann's count is always the total, so that a test can tell if the two were saved apart.
fn Archive.save_up_to(edit self, total: Int) {
  @save(remarks(@head.total(), total), Map.of_pairs([("ann", total)]))
}

// Opens the folder, checks it against what `save_up_to` saves, and returns the total.
fn saved_total(id: Int) -> Int {
  (_, contents) = open("class")
  total = contents.skipped + contents.lines.size
  expect contents.id == id and contents.lines == remarks(contents.skipped, total)
  expect contents.lines.size >= min(total, 10_000)
  expect (contents.turns.get("ann") else 0) == total
  total
}

fn archive_with(total: Int) -> Archive {
  var archive = open("class").0
  archive.save_up_to(total)
  archive
}

test "a new record keeps its id through a power cut" {
  (_, contents) = open("class")
  Disk.restart(0)
  expect saved_total(contents.id) == 0
}

test "the latest 10,000 entries are kept, and older pages are removed" {
  var archive = archive_with(1)
  for total in [199, 200, 201, 650, 10_000, 10_199, 10_200, 10_201, 25_000] {
    archive.save_up_to(total)
    expect saved_total(archive.head.id) == total
    expect io.list_names("class").size == 2 + min(total / 200, 50)
  }
}

test "a name that's left out of a save keeps its count" {
  var archive = archive_with(1)
  archive.save(["TEACHER Hello\n"], Map.of_pairs([("bob", 3)]))
  expect open("class").1.turns == Map.of_pairs([("ann", 1), ("bob", 3)])
}

// The largest total that has been reported as saved. Unlike a variable, it outlasts a crash.
shared port Witness = Reports { hear, latest }
type Reports { total: Int = 0 }

fn Reports.latest(self) -> Int { @total }

fn Reports.hear(edit self, total: Int) {
  expect total >= @total
  @total = total
}

test "whatever fails, a save is kept whole or not at all, and kept if it returned"
    with Witness = Reports {} {
  start = each(0, 199, 10_199)
  id = archive_with(start).head.id
  simulate(() => sim.with_crashes(() => {
    {
      var archive = open("class").0
      Witness.hear(archive.head.total())
      for total in [start + 2, start + 3].filter(total => total > Witness.latest()) {
        archive.save_up_to(total)
        Witness.hear(total)
      }
    } catch io.Error(_) {}
  }))

  Disk.restart(Sim.below(9))
  total = saved_total(id)
  expect total >= Witness.latest() and [start, start + 2, start + 3].has(total)
}

type Harm = flip(at: u16, bit: u8) | cut(size: u16) | grow(u8) | remove | mix_up

test "any harm to a file is noticed, and the folder is left as it is" (harm: Harm, which: u8) {
  _ = archive_with(450)
  files = ["head", "page-0", "page-1"]
  file = files[which % 3]
  path = "class/{file}"
  var saved = copy Fs.files[path]
  match harm {
    :flip(at, bit) => saved[at % saved.size] ^= u8(1) << (bit % 8)
    :cut(size) => saved.truncate(size % saved.size)
    :grow(byte) => saved.push(byte)
    :remove => {}
    :mix_up => saved = Fs.files["class/{files[(which % 3 + 1) % 3]}"]
  }

  if harm is :remove { io.remove("class/{file}") } else { io.save("class/{file}", saved) }
  before = copy Fs.files
  expect open("class") fails Damaged(damage) and damage.file == file
  expect Fs.files == before
}

test "a page of another record is damage" {
  _ = archive_with(200)
  page = io.read("class/page-0")
  for file in ["head", "page-0"] { io.remove("class/{file}") }
  _ = archive_with(200)
  io.save("class/page-0", page)
  expect open("class") fails Damaged { file: "page-0" }
}

test "a full page can't pass for the head" {
  _ = archive_with(450)
  io.save("class/head", io.read("class/page-0"))
  expect open("class") fails Damaged { file: "head" }
}
