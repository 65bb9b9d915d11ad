import io
import system { FakeDisk }

with Fs, Disk, FileInfo, FileControl = FakeDisk.new()

fn held(slot: rows.Key, from: spans.Day, until: spans.Day) -> Row {
  rows.of_span(slot, Span { from, until })
}

fn sample() -> ShardContents {
  var people = Roster {}
  for n, id in ["a", "b", "c"] { people.push(id, "Name of {id}", n % 2) }
  ShardContents {
    roster: people,
    certificates: [[held(0, 1, 9), held(2, 1, 4)], [held(2, 5, 9)], [], []],
  }
}

// Kind 1 stands in for kinds 0 and 2, and kind 2 for kind 3.
fn terms() -> Terms {
  Terms { horizon: Span { from: 0, until: 20 }, substitutes: [[1], [], [1], [2]] }
}

fn stored(contents: ShardContents, edit file: PageFile) -> Shard {
  var draft = file.draft(), shard = contents.write(terms(), edit draft)
  _ = file.append("another shard's")
  position = file.append_draft(draft)
  shard.each_extent((edit extent) => extent = draft.placed(extent, position))
  expect shard.byte_count() == draft.size()
  shard
}

test "a shard's contents read back" {
  var file = PageFile.create(io.Folder.open_to_edit("."), "pages")
  expect stored(sample(), edit file).read_contents(file, 4) == sample()
}

test "the index counts a substitute, but not a substitute's own" {
  var file = PageFile.create(io.Folder.open_to_edit("."), "pages")
  shard = stored(sample(), edit file)
  expect shard.holdings.list().map(it => (it.kind, it.holders, it.row_count))
    == [(0, 2, 2), (1, 1, 1), (2, 1, 0)]
  expect shard.read_cover(file, 0, Recent.empty(), terms()).covered(Span { from: 2, until: 8 })
    == [0b101]
  expect shard.read_cover(file, 3, Recent.empty(), terms()).held == [0]
}

test "a part of a shard's contents has its own slots" {
  part = sample().part(1, 3)
  expect part.roster.ids.at(0) == "b".bytes and part.roster.joined == [1, 0]
  expect part.certificates == [[held(1, 1, 4)], [held(1, 5, 9)], [], []]
}

test "recent certificates are counted once, and only a few are taken" {
  var file = PageFile.create(io.Folder.open_to_edit("."), "pages")
  var shard = stored(sample(), edit file)
  var draft = file.draft()
  expect shard.add_recent(file, [[held(0, 1, 9)], [], [held(1, 3, 4)], []], terms(), edit draft)
  _ = file.append_draft(draft)
  expect shard.count_certificates(file) == 4
  expect shard.holdings.list().map(it => (it.kind, it.holders)) == [(0, 2), (1, 1), (2, 2), (3, 1)]
  many = List.filled_by(7, day => held(0, 0, spans.Day(day)))
  expect not shard.add_recent(file, [many, [], [], []], terms(), edit draft)
}
