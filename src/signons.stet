// Who is signed on to which berth.
import bytes { Bytes }
import ./page_file { PageFile }
import ./spans { Span }
import ./tables { Column, Table }

// What's stored for a seafarer. It repeats the berth's voyage, so that a query can tell who is away
// without reading every berth.
pub data Posting { berth: Text, voyage: Span }

pub Posting is Ordered
pub Posting is Bytes
pub Posting is Column

pub data Signon { seafarer: Text, berth: Text, voyage: Span }

// Returns them in order of seafarer, and then of berth.
pub fn read(stored: Table<Text, Posting>, file: PageFile) -> List<Signon> {
  var all = List<Signon>()
  stored.each_row(file, (seafarer, posting) => {
    all.push(Signon { seafarer, berth: posting.berth, voyage: posting.voyage })
  })

  all
}

// Replaces all that's stored with these, which are in the order that `read` returns. Only the pages
// that differ are written.
pub fn write(edit stored: Table<Text, Posting>, edit file: PageFile, all: [Signon]) {
  var people = all.map(signon => signon.seafarer)
  stored.each_row(file, (seafarer, _) => people.push(seafarer))
  people.sort()
  people.dedup()

  var next: Size = 0
  stored.update(edit file, people, (at, edit postings) => {
    postings.clear()
    while all.get(next) is some(signon) and signon.seafarer == people[at] {
      postings.push(Posting { berth: signon.berth, voyage: signon.voyage })
      next += 1
    }
  })
}
