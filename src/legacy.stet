// The first release kept seafarers and certificates in tables, by each person's number. Such a
// database is converted whenever it's opened, until a change or a compaction has saved the result.
import ./database { Database }
import ./page_file { Damaged }
import ./rows
import ./shards { ShardContents }
import ./tables { Table }

const shard_size = shards.default_size

pub fn convert(edit database: Database) {
  if database.schema.is_converted { return }
  for name in database.schema.old_certificates.keys() { _ = database.schema.number_kind(name) }
  database.number_substitutes()
  database.schema.horizon = database.needed_horizon()
  terms = database.terms()
  for contents in take read_shards(database) {
    var draft = database.file.draft()
    database.schema.shards.push(contents.write(terms, edit draft))
    _ = database.file.append_draft(draft)
  }

  database.schema.old_seafarers = Table.new()
  database.schema.old_certificates.clear()
  database.schema.is_converted = true
}

fn read_shards(database: Database) -> List<ShardContents> {
  var people = List<(Text, Text, u32)>()
  database.schema.old_seafarers.each_row(database.file, (number, it) => {
    people.push((it.id, it.name, number))
  })

  people.sort_by(person => person.0[..])
  var all_contents =
    List.filled(people.size.ceil_div(shard_size), ShardContents.new(database.schema.kinds.size))
  var positions = Map<u32, Size>()
  for position, (id, name, number) in people {
    all_contents[position / shard_size].roster.push(id, name, number)
    positions[number] = position
  }

  for name, held in database.schema.old_certificates {
    kind = database.schema.kinds[name]
    held.each_row(database.file, (number, valid) => {
      position = positions.get(number)
        else fail Damaged { reason: "a certificate belongs to no seafarer" }

      all_contents[position / shard_size].certificates[kind].push(
        rows.of_span(position % shard_size, valid)
      )
    })
  }

  for edit contents in all_contents {
    for edit own in contents.certificates { rows.tidy(edit own) }
  }

  all_contents
}
