import io
import system { FakeDisk }
import ./refusals { Refused }

with Fs, Disk, FileInfo, FileControl = FakeDisk.new()

// Person n has two berths, which are on days n and 1000 + n.
fn fleet() -> List<Signon> {
  List.filled_by(400, at => {
    (person, day) = (at / 2, spans.Day(at / 2 + at % 2 * 1000))
    Signon {
      seafarer: "S{person.zero_pad(3)}",
      berth: "B{day.zero_pad(4)}",
      voyage: Span { from: day, until: day },
    }
  })
}

test "a merge moves one person's sign-ons, whichever pages the two are in" {
  var file = PageFile.create(io.Folder.open_to_edit("."), "pages")
  var stored = Table<Text, StoredSignon>.new()
  write(edit stored, edit file, fleet())
  ids = ["A", "S000", "S001", "S100", "S100x", "S199", "T"]
  (keep, duplicate) = (each(ids), each(ids))
  if keep == duplicate { return }
  merge(edit stored, edit file, keep, duplicate)
  moved =
    fleet().map(it => if it.seafarer == duplicate { Signon { ..it, seafarer: keep } } else { it })
  expect read(stored, file) == moved.sorted_by(it => (it.seafarer, it.berth))
}

test "sign-ons can't become one person's if they share even a day" {
  first = Signon { seafarer: "S1", berth: "B2", voyage: Span { from: 1, until: 5 } }
  next = Signon { seafarer: "S2", berth: "B1", voyage: Span { from: 6, until: 9 } }
  expect given_to("S1", [first, next]) == [Signon { ..next, seafarer: "S1" }, first]
  expect given_to("S1", [
    first,
    Signon { ..next, voyage: Span { from: 5, until: 9 } },
  ]) fails Refused { reason: "S1 can't be in both B2 and B1, which share a day", .. }
}
