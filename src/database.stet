// An open database, and the lookups that several commands share.
import ./labels
import ./page_file { Damaged, PageFile }
import ./refusals { Fault }
import ./roster { Ids }
import ./rows { Key }
import ./schema { Schema }
import ./shards { Kind, Terms }
import ./signons { Signon, StoredSignon }
import ./spans { Day, Span }

// The tables as of one moment, and the file that has their pages.
pub data Database { schema: Schema, file: PageFile }

// A horizon is widened to a multiple of this, so that most new voyages don't need a new index.
const horizon_step = 32

// Returns a horizon that has every voyage, which is the present one if that will do.
pub fn Database.needed_horizon(self) -> Span? {
  var all: Span? = none
  @schema.berths.each_row(@file, (_, voyage) => {
    so_far = all else voyage
    all = Span { from: min(so_far.from, voyage.from), until: max(so_far.until, voyage.until) }
  })

  voyages = all else return @schema.horizon
  if @schema.horizon is some(horizon) and horizon.contains(voyages) { return horizon }
  from = Int(voyages.from).floor_div(horizon_step) * horizon_step
  until = (Int(voyages.until).floor_div(horizon_step) + 1) * horizon_step - 1
  Span { from: Day.of(from) else voyages.from, until: Day.of(until) else voyages.until }
}

// Gives a number to each kind in the list of substitutes.
pub fn Database.number_substitutes(edit self) {
  var names = List<Text>()
  @schema.substitutes.each_row(@file, (kind, other) => names.extend([kind, other]))
  for name in names { _ = @schema.number_kind(name) }
}

pub fn Database.terms(self) -> Terms {
  var substitutes = List.filled(@schema.kinds.size, List<Kind>())
  @schema.substitutes.each_row(@file, (kind, other) => {
    substitutes[@kind_of(kind)].push(@kind_of(other))
  })

  Terms { horizon: @schema.horizon, substitutes }
}

fn Database.kind_of(self, name: Str) -> Kind {
  @schema.kinds.get(name) else fail Damaged { reason: "the substitute {name} has no number" }
}

// The berths have to be in order. The first that isn't there is refused.
pub fn Database.voyages_of(self, berths: [Text], if_unknown: Fault = :other) -> List<Span> {
  var found = List<Span>(), reader = @schema.berths.reader()
  reader.look_up(@file, berths, (at, voyages) => {
    found.push(voyages.first() else fail refusals.no_berth(berths[at], if_unknown))
  })

  found
}

// The berths may be in any order, and may repeat.
pub fn Database.voyages_by_berth(
  self,
  berths: [Text],
  if_unknown: Fault = :other,
) -> Map<Text, Span> {
  var ids = berths.sorted()
  ids.dedup()
  voyages = @voyages_of(ids, if_unknown)
  Map.of_pairs(List.filled_by(ids.size, at => (ids[at], voyages[at])))
}

pub fn Database.signons(self) -> List<Signon> { signons.read(@schema.signons, @file) }

// A sign-on as a query uses it, with its person's slot in their shard in place of their id.
pub data ShardSignon { slot: Key, berth: Text, voyage: Span }

// Returns the sign-ons of the people in the shard with this position.
pub fn Database.signons_in(self, at: Size) -> List<ShardSignon> {
  shard = @schema.shards[at]
  end = @schema.shards.get(at + 1).map(next => labels.text(next.first_id))
  var found = List<(Text, StoredSignon)>()
  @schema.signons.each_row_in(@file, labels.text(shard.first_id), end, (id, signon) => {
    found.push((id, signon))
  })

  if found.is_empty() { return [] }
  page = @file.read(shard.ids)
  ids = Ids.read(page)
  var signed_on = List<ShardSignon>()
  for (id, signon) in take found {
    slot = ids.find(id) else fail Damaged { reason: "a sign-on belongs to no seafarer" }
    signed_on.push(ShardSignon { slot: Key(slot), berth: take signon.berth, voyage: signon.voyage })
  }

  signed_on
}

// Returns the first of these ids that's no seafarer's. It's quickest if they're in order.
pub fn Database.first_stranger(self, wanted: [Text]) -> Text? {
  for together in wanted.chunks_by(id => @schema.shard_for(id)) {
    at = @schema.shard_for(together[0]) else return together[0]
    page = @file.read(@schema.shards[at].ids)
    ids = Ids.read(page)
    if together.first_where(id => ids.find(id) is none) is some(id) { return id }
  }

  none
}
