// The first release kept seafarers and certificates in tables, by each person's number.
import ./database { Database }
import ./page_file { Damaged }
import ./rows { Key }
import ./shards { Crew }

// Makes shards of what those tables have.
pub fn convert(edit database: Database, shard_size: Key = shards.default_size) {
  require shard_size > 0

  for name in database.schema.certificates.keys() { _ = database.schema.number_kind(name) }
  database.number_substitutes()
  database.schema.horizon = database.needed_horizon()
  terms = database.terms()
  for crew in take read_crews(database, shard_size) {
    var draft = database.file.draft()
    database.schema.shards.push(crew.write(terms, edit draft))
    _ = database.file.append_draft(draft)
  }
}

fn read_crews(database: Database, shard_size: Key) -> List<Crew> {
  require shard_size > 0

  var people = List<(Text, Text, u32)>()
  database.schema.seafarers.each_row(database.file, (number, it) => {
    people.push((it.id, it.name, number))
  })

  people.sort_by(person => person.0[..])
  var crews = List.filled(people.size.ceil_div(shard_size), Crew.new(database.schema.kinds.size))
  var positions = Map<u32, Size>()
  for position, (id, name, number) in people {
    crews[position / shard_size].roster.push(id, name, number)
    positions[number] = position
  }

  for name, held in database.schema.certificates {
    kind = database.schema.kinds[name]
    held.each_row(database.file, (number, valid) => {
      position = positions.get(number)
        else fail Damaged { reason: "a certificate belongs to no seafarer" }

      crews[position / shard_size].certificates[kind].push(
        rows.of_span(position % shard_size, valid)
      )
    })
  }

  for edit crew in crews {
    for edit own in crew.certificates { rows.tidy(edit own) }
  }

  crews
}
