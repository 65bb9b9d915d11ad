// Finds who is signed on to some berths, and how their papers stand.
part of executor

// The person in a berth. `lacking` has the requirements that they don't meet, in order of name.
pub data Occupant { shard: Size, slot: Key, lacking: List<Text> }

// A berth, which is open if it has no occupant. `by_name` has its kinds' positions in `covers`.
pub data BerthStatus { berth: Berth, by_name: List<Size>, occupant: Occupant? = none }

pub fn BerthStatus.is_problem(self) -> Bool {
  not (@occupant is some(occupant) and occupant.lacking.is_empty())
}

// One shard's occupants, each with the position of their berth, and what it takes to print them.
pub data CrewShare { occupants: List<(Size, Occupant)>, listing: Listing, covers: List<Cover?> }

// All that it takes to print some berths' crew, with nothing left to read.
pub data CrewAnswer { statuses: List<BerthStatus>, shares: List<CrewShare>, format: Format }

// With no berths, it's about all of them. They're in order of their voyages.
pub fn crew_of(database: Database, asked: [Text], format: Format) -> CrewAnswer {
  (statuses, shares) = look_up_crew(database, asked, format)
  CrewAnswer { statuses, shares, format }
}

// Finds what `crew_of` does, and meets the same damage, but makes nothing ready to print.
pub fn statuses_of(database: Database, asked: [Text]) -> List<BerthStatus> {
  (statuses, _) = look_up_crew(database, asked, format: none)
  statuses
}

fn look_up_crew(
  database: Database,
  asked: [Text],
  format: Format?,
) -> (List<BerthStatus>, List<CrewShare>) {
  var kinds = Kinds {}, statuses = List<BerthStatus>(), positions = Map<Text, Size>()
  berths = chosen_berths(database, asked)
  for berth in berths {
    positions[berth.id] = statuses.size
    statuses.push(BerthStatus { berth, by_name: kinds.positions_of(berth.kinds) })
  }

  numbers = kinds.names.map(name => database.schema.kinds.get(name))
  terms = terms_for(database, berths)
  shares = cores.map(database.schema.shard_positions(), at => {
    signed_on = database.signons_in(at).filter(one => positions.has(one.berth))
    if signed_on.is_empty() {
      return CrewShare { occupants: [], listing: Listing.empty(), covers: [] }
    }

    shard = database.schema.shards[at]
    var executor = Executor.new(database.file, shard, terms, numbers)
    var occupants = List<(Size, Occupant)>(), listed = bitmaps.no_slots(shard.people)
    for one in signed_on {
      position = positions[one.berth]
      lacking = executor.lacking(statuses[position], one.slot)
      occupants.push((position, Occupant { shard: at, slot: one.slot, lacking }))
      bitmaps.add(edit listed, one.slot)
    }

    people = Source.read(database.file, shard, listed)
    listing = if format is some(chosen) { Listing.new(people, chosen) } else { Listing.empty() }
    CrewShare { occupants, listing, covers: take executor.covers }
  })

  for share in shares {
    for (position, occupant) in share.occupants { statuses[position].occupant = occupant }
  }

  (statuses, shares)
}

// Names each of a berth's requirements that this person lacks on some day of the voyage.
fn Executor.lacking(edit self, status: BerthStatus, slot: Key) -> List<Text> {
  claim every index: List<Cover> {
    if succeeds and @has_read_from(index) {
      result.size == miss_count(index, status.by_name, slot, status.berth.voyage)
    }
  }

  var lacking = List<Text>()
  for at, kind in status.by_name {
    if not @are_covered(kind, [u32(slot)], status.berth.voyage)[0] {
      lacking.push(status.berth.kinds[at])
    }
  }

  lacking
}
