// What a shard has of each kind of certificate. That's most of the catalog, which every command
// reads, so it's kept as a list of numbers that needs no decoding.
import bytes { Bytes }
import ./columns { Numbers }
import ./page_file { Extent }
import ./shards { Kind }

// `holders` counts those who have a substitute, and those whose certificates are recent. The rest
// leave out the recent ones.
pub data Holding {
  kind: Kind,
  holders: Size,
  row_count: Size = 0,
  certificates: Extent? = none,
  index: Extent? = none,
}

const numbers_in_holding = 9

pub type Holdings { numbers: List<u8> }

pub Holdings is Bytes

// They have to be in order of kind.
pub fn Holdings.of(all: [Holding]) -> Holdings {
  var sizes = List<Size>(), numbers = List<u8>()
  for holding in all {
    sizes.extend([holding.kind, holding.holders, holding.row_count])
    for page in [holding.certificates, holding.index] {
      extent = page else Extent { at: 0, size: 0, checksum: 0 }  // No real page is empty.
      sizes.extend([extent.at, extent.size, Size(extent.checksum)])
    }
  }

  columns.put_sizes(edit numbers, sizes)
  Holdings { numbers }
}

pub fn Holdings.list(self) -> List<Holding> {
  numbers = @read()
  List.filled_by(numbers.size / numbers_in_holding, at => holding_at(numbers, at))
}

pub fn Holdings.get(self, kind: Kind) -> Holding? {
  numbers = @read()
  count = numbers.size / numbers_in_holding
  at = columns.search(0, count, n => numbers.at(n * numbers_in_holding) < kind)
  if at < count and numbers.at(at * numbers_in_holding) == kind {
    holding_at(numbers, at)
  } else {
    none
  }
}

fn Holdings.read(self) -> Numbers {
  var at: Size = 0
  Numbers.read(@numbers, edit at) catch _ { panic("the catalog's checksum was right") }
}

fn holding_at(numbers: Numbers, position: Size) -> Holding {
  at = position * numbers_in_holding
  Holding {
    kind: numbers.at(at),
    holders: numbers.at(at + 1),
    row_count: numbers.at(at + 2),
    certificates: extent_at(numbers, at + 3),
    index: extent_at(numbers, at + 6),
  }
}

fn extent_at(numbers: Numbers, at: Size) -> Extent? {
  size = numbers.at(at + 1)
  if size == 0 {
    none
  } else {
    Extent { at: numbers.at(at), size, checksum: u32(numbers.at(at + 2)) }
  }
}
