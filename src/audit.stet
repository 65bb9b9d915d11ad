// Commands that look at the database as a whole.
import cores
import ./batches
import ./bitmaps
import ./database { Database }
import ./lapses
import ./page_file { Damaged, PageFile }
import ./recent { Recent }
import ./rows
import ./shards { Kind, Shard, ShardContents, Terms }
import ./signons
import ./spans { Span }

pub fn statistics(database: Database) -> Text {
  schema = database.schema
  certificates = cores.map(schema.shards, shard => shard.count_certificates(database.file)).sum()
  var text = """
    seafarers {schema.people()}
    certificates {certificates}
    berths {schema.berths.row_count()}
    requirements {schema.requirements.row_count()}
    substitutes {schema.substitutes.row_count()}
    signons {schema.signons.row_count()}
    holders, counting substitutes, rarest first:

    """
  var totals = List.filled(schema.kinds.size, 0)
  for shard in schema.shards {
    for holding in shard.holdings.list() { totals[holding.kind] += holding.holders }
  }

  for (holders, kind) in schema.kinds.map((name, kind) => (totals[kind], name)).sorted() {
    if holders > 0 { text.add("  {kind} {holders}\n") }
  }

  text
}

// Reads every page, and works out the index again from the certificates.
pub fn verify(database: Database) {
  (schema, terms) = (database.schema, database.terms())
  var berths = Map<Text, Span>()
  schema.berths.each_row(database.file, (berth, voyage) => berths[berth] = voyage)
  schema.requirements.each_row(database.file, (berth, _) => if not berths.has(berth) {
    fail Damaged { reason: "a requirement belongs to no berth" }
  })

  if database.needed_horizon() != schema.horizon {
    fail Damaged { reason: "the index doesn't reach every voyage" }
  }

  names = schema.kinds.keys()
  _ = cores.map(schema.shard_positions(), at => {
    shard = schema.shards[at]
    contents = shard.read_contents(database.file, names.size)
    verify_roster(shard, contents, schema.shards.get(at + 1)?.first_id)
    added = shard.read_recent(database.file)
    for kind, name in names {
      if not is_index_sound(database.file, shard, added, contents, kind, terms) {
        fail Damaged { reason: "the index for {name} doesn't match the certificates" }
      }
    }
  })

  verify_signons(database, berths)
}

// Someone who has fallen short since they were signed on isn't damage.
fn verify_signons(database: Database, berths: Map<Text, Span>) {
  all = database.signons()
  if all.any(signon => berths.get(signon.berth) != signon.voyage) {
    fail Damaged { reason: "a sign-on doesn't match any berth's voyage" }
  }

  if database.first_stranger(all.map(signon => signon.seafarer)) is not none {
    fail Damaged { reason: "a sign-on belongs to no seafarer" }
  }

  if signons.first_clash(all) is some(clash) { fail Damaged { reason: clash.reason() } }
}

fn verify_roster(shard: Shard, contents: ShardContents, end: List<u8>?) {
  ids = contents.roster.ids
  if ids.at(0) != shard.first_id[..]
      or not ids.is_ascending()
      or not batches.is_before(ids.at(ids.count() - 1), end)
      or contents.roster.names.count() != shard.people
      or contents.roster.count() != shard.people {
    fail Damaged { reason: "the index of ids doesn't match the seafarers" }
  }

  if contents.certificates.any(own => own.any(row => rows.key(row) >= shard.people)) {
    fail Damaged { reason: "a certificate belongs to no seafarer" }
  }
}

fn is_index_sound(
  file: PageFile,
  shard: Shard,
  added: Recent,
  contents: ShardContents,
  kind: Kind,
  terms: Terms,
) -> Bool {
  accepted = shards.accepted(contents.certificates, kind, terms)
  holding = shard.holding(kind) else return accepted.is_empty() and not added.has(kind)
  var held = bitmaps.no_slots(shard.people)
  for row in accepted { bitmaps.add(edit held, rows.key(row)) }
  cover = shard.read_cover(file, kind, added, terms)
  if cover.held != held or holding.holders != bitmaps.count(held) { return false }
  horizon = terms.horizon else return true
  cover.lapses(horizon, held, 0) == lapses.plain_of_holders(accepted, horizon)
}
