// An open database, and the lookups that several commands share. Keys are passed in order.
import ./page_file { Damaged, PageFile }
import ./records { Refused }
import ./schema { Schema, Seafarer }
import ./spans { Span }
import ./tables { Column, Table }

// The tables as of one moment, and the file that has their pages.
pub data Database { schema: Schema, file: PageFile }

pub fn Database.numbers_of(self, ids: [Text]) -> List<u32> {
  value_of_each(@schema.numbers, @file, ids, "seafarer")
}

pub fn Database.voyages_of(self, berths: [Text]) -> List<Span> {
  value_of_each(@schema.berths, @file, berths, "berth")
}

pub fn Database.seafarers_at(self, numbers: [u32]) -> List<Seafarer> {
  var found = List<Seafarer>(), reader = @schema.seafarers.reader()
  reader.look_up(@file, numbers, (_, rows) => found.push(rows.first() else fail unknown_holder()))
  found
}

// Returns every seafarer, by number.
pub fn Database.roster(self) -> Map<u32, Seafarer> {
  var roster = Map<u32, Seafarer>()
  @schema.seafarers.each_row(@file, (number, seafarer) => roster[number] = seafarer)
  roster
}

pub fn unknown_holder() -> Damaged { Damaged { reason: "a certificate belongs to no seafarer" } }

fn value_of_each<V: Column>(
  source: Table<Text, V>,
  file: PageFile,
  ids: [Text],
  noun: Str,
) -> List<V> {
  var found = List<V>(), reader = source.reader()
  reader.look_up(file, ids, (at, values) => {
    found.push(values.first() else fail Refused { reason: "there's no {noun} {ids[at]}" })
  })

  found
}
