// An open database, and the lookups that several commands share.
import cores
import ./page_file { Damaged, PageFile }
import ./records { Refused }
import ./roster { Ids }
import ./rows { Key }
import ./schema { Schema }
import ./shards { Kind, Terms }
import ./signons { Signon }
import ./spans { Day, Span }

// The tables as of one moment, and the file that has their pages.
pub data Database { schema: Schema, file: PageFile }

// A horizon is widened to a multiple of this, so that most new voyages don't need a new index.
const horizon_step = 32

// Returns a horizon that has every voyage, which is the present one if that will do.
pub fn Database.needed_horizon(self) -> Span? {
  var all: Span? = none
  @schema.berths.each_row(@file, (_, voyage) => {
    so_far = all else voyage
    all = Span { from: min(so_far.from, voyage.from), until: max(so_far.until, voyage.until) }
  })

  voyages = all else return @schema.horizon
  if @schema.horizon is some(horizon) and horizon.contains(voyages) { return horizon }
  from = Int(voyages.from).floor_div(horizon_step) * horizon_step
  until = (Int(voyages.until).floor_div(horizon_step) + 1) * horizon_step - 1
  Span { from: Day.of(from) else voyages.from, until: Day.of(until) else voyages.until }
}

// Gives a number to each kind in the list of substitutes.
pub fn Database.number_substitutes(edit self) {
  var names = List<Text>()
  @schema.substitutes.each_row(@file, (kind, other) => names.extend([kind, other]))
  for name in names { _ = @schema.number_kind(name) }
}

pub fn Database.terms(self) -> Terms {
  var substitutes = List.filled(@schema.kinds.size, List<Kind>())
  @schema.substitutes.each_row(@file, (kind, other) => {
    substitutes[@kind_of(kind)].push(@kind_of(other))
  })

  Terms { horizon: @schema.horizon, substitutes }
}

fn Database.kind_of(self, name: Str) -> Kind {
  @schema.kinds.get(name) else fail Damaged { reason: "the substitute {name} has no number" }
}

// The berths have to be in order.
pub fn Database.voyages_of(self, berths: [Text]) -> List<Span> {
  var found = List<Span>(), reader = @schema.berths.reader()
  reader.look_up(@file, berths, (at, voyages) => {
    found.push(voyages.first() else fail Refused { reason: "there's no berth {berths[at]}" })
  })

  found
}

// The berths may be in any order, and may repeat.
pub fn Database.voyages_by_berth(self, berths: [Text]) -> Map<Text, Span> {
  var ids = berths.sorted()
  ids.dedup()
  voyages = @voyages_of(ids)
  Map.of_pairs(List.filled_by(ids.size, at => (ids[at], voyages[at])))
}

pub fn Database.signons(self) -> List<Signon> { signons.read(@schema.signons, @file) }

// A sign-on, with its person's slot in their shard.
pub data Located { slot: Key, signon: Signon }

// There's no seafarer with this id.
pub data Stranger { id: Text }

// Returns those of the sign-ons that are in each shard. They have to be in order of seafarer.
pub fn Database.locate(self, wanted: [Signon]) -> List<List<Located>> {
  count = @schema.shards.size
  first = wanted.first() else return List.filled(count, List<Located>())
  if count == 0 { fail Stranger { id: first.seafarer } }

  var bounds: List<Size> = [0]
  for shard in @schema.shards[1..] {
    bounds.push(wanted.partition_point(signon => signon.seafarer.bytes.less(shard.first_id)))
  }

  bounds.push(wanted.size)
  slots = cores.map(@schema.shard_positions(), at => {
    own = wanted[bounds[at]..bounds[at + 1]]
    if own.is_empty() { return List<Size?>() }
    page = @file.read(@schema.shards[at].ids)
    ids = Ids.read(page)
    own.map(signon => ids.find(signon.seafarer))
  })

  List.filled_by(count, at => List.filled_by(slots[at].size, n => {
    signon = wanted[bounds[at] + n]
    Located { slot: Key(slots[at][n] else fail Stranger { id: signon.seafarer }), signon }
  }))
}

// The same, for sign-ons that have been saved.
pub fn Database.locate_saved(self, wanted: [Signon]) -> List<List<Located>> {
  @locate(wanted) catch Stranger(_) { fail Damaged { reason: "a sign-on belongs to no seafarer" } }
}
