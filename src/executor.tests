// Compares the engine with a model that's written from the spec, and looks at every person on every
// day. There are few kinds and days, so that duplicates, renewals and substitutes keep meeting.
import csv
import random { Rng }
import system { FakeDisk, FakeStdout }
import ./audit
import ./batches { Batch, Collector }
import ./changes
import ./dump
import ./merges
import ./records
import ./refusals { Refused }
import ./report
import ./spans { date_of }
import ./store

with Fs, Disk, FileInfo, FileControl = FakeDisk.new(), Stdout, Console = FakeStdout.new()

const person_ids: List<Text> = ["p1", "p2", "p3", "p4,\"x\"", "p5"]
const berth_ids: List<Text> = ["b1", "b2", "b3,x"]
const kind_ids: List<Text> = ["A", "B", "C", "D,x"]

type SmallShard = Int where 1 <= it <= 3

data Held { person: Text, kind: Text, valid: Span }

// The `people` are all named "Name of" and their id. `misnamed` has ids with other names, to
// remove.
data Model {
  people: List<Text> = [],
  misnamed: List<(Text, Text)> = [],
  held: List<Held> = [],
  berths: List<(Text, Span)> = [],
  requirements: List<(Text, Text)> = [],
  substitutes: List<(Text, Text)> = [],
  signons: List<(Text, Text)> = [],
}

// A person's id, and each requirement that they miss: whether it's held at all, and on which days.
type Line = (Text, List<(Text, Bool, List<Int>)>)

fn days_of(span: Span) -> List<Int> {
  List.filled_by(span.until - span.from + 1, n => span.from + n)
}

fn Model.lines(self, berth: Text, voyage: Span, allowed: Int) -> List<Line> {
  var lines = List<Line>()
  for person in @people {
    var gaps = List<(Text, Bool, List<Int>)>()
    theirs = @held.filter(held => held.person == person)
    for kind in kind_ids.filter(kind => @requirements.has((berth, kind))) {
      own = theirs.filter(held => held.kind == kind or @substitutes.has((kind, held.kind)))
      days = days_of(voyage).filter(day => not own.any(held => days_of(held.valid).has(day)))
      if not days.is_empty() { gaps.push((kind, not own.is_empty(), days)) }
    }

    if gaps.size <= allowed { lines.push((person, gaps)) }
  }

  lines.sorted_by(line => (line.1.size, line.0))
}

fn Model.remove(edit self, rows: Model) {
  gone = rows.berths.map(berth => berth.0)
  @people.retain(person => not rows.people.has(person))
  @held.retain(held => not rows.held.has(held) and not rows.people.has(held.person))
  @berths.retain(berth => not gone.has(berth.0))
  @requirements.retain(row => not rows.requirements.has(row) and not gone.has(row.0))
  @substitutes.retain(row => not rows.substitutes.has(row))
  @signons.retain(row => not (rows.signons.has(row) or rows.people.has(row.0) or gone.has(row.1)))
}

fn Model.add(edit self, rows: Model) {
  for person in rows.people { @people.push_unique(person) }
  @berths.retain(berth => not rows.berths.any(new => new.0 == berth.0))
  @berths.extend(rows.berths)
  @held.extend(rows.held)
  @requirements.extend(rows.requirements)
  @substitutes.extend(rows.substitutes)
  for row in rows.signons { @signons.push_unique(row) }
}

fn Model.voyage(self, berth: Text) -> Span {
  @berths.first_where(row => row.0 == berth)?.1 else panic("the berth is there")
}

fn Model.is_away(self, person: Text, berth: Text) -> Bool {
  @signons.any(((who, other)) => {
    who == person
      and other != berth
      and days_of(@voyage(other)).any(day => days_of(@voyage(berth)).has(day))
  })
}

// Returns a person's line for a berth, however many requirements they lack.
fn Model.line(self, person: Text, berth: Text) -> Line {
  Model { ..self, people: [person] }.lines(berth, @voyage(berth), kind_ids.size)[0]
}

// Returns each message that could refuse a change which leaves this model, with these new sign-ons.
fn Model.refusals(self, new: [(Text, Text)], allows_short: Bool) -> List<Text> {
  var found = List<Text>()
  for (person, berth) in new {
    if not @people.has(person) { found.push("there's no seafarer {person}") }
    if not @berths.any(row => row.0 == berth) { found.push("there's no berth {berth}") }
  }

  if not found.is_empty() { return found }
  for (person, berth) in @signons {
    for (other_person, other) in @signons {
      if berth == other and person != other_person {
        found.push("berth {berth} can't have both {person} and {other_person}")
      }

      if (Model { ..self, signons: [(other_person, other)] }).is_away(person, berth) {
        found.push("{person} can't be in both {berth} and {other}, which share a day")
      }
    }

    if new.has((person, berth))
        and not allows_short
        and @line(person, berth).1.first() is some(gap) {
      found.push("{person} isn't qualified for {berth}: {gap.0} is lacking")
    }
  }

  found
}

fn Model.batch(self) -> Batch {
  var batch = Batch { berths: @berths, requirements: @requirements, substitutes: @substitutes }
  batch.signons = @signons
  var people = Collector {}
  for id in @people { people.add_seafarer(id, "Name of {id}") }
  for (id, name) in @misnamed { people.add_seafarer(id, name) }
  batch.append(people.finish())
  for piece in @held.chunks(7) {
    var out = Collector {}
    for held in piece { out.add_certificate(held.person, held.kind, held.valid) }
    batch.append(out.finish())
  }

  batch
}

fn some_of<T: Copy + Owned>(edit rng: Rng, items: [T], chance: F64) -> List<T> {
  items.filter(_ => rng.chance(chance))
}

fn some_span(edit rng: Rng, longest: Int) -> Span {
  from = 28 + rng.below(6)  // A horizon can end on day 31.
  Span { from: spans.Day(from), until: spans.Day(from + rng.below(longest)) }
}

fn some_removals(edit rng: Rng, model: Model) -> Model {
  Model {
    people: some_of(edit rng, model.people, 0.15),
    held: some_of(edit rng, model.held, 0.2),
    berths: some_of(edit rng, model.berths, 0.15),
    requirements: some_of(edit rng, model.requirements, 0.2),
    substitutes: some_of(edit rng, model.substitutes, 0.3),
  }
}

fn some_additions(edit rng: Rng, model: Model, ids: [Text]) -> Model {
  var rows = Model { people: some_of(edit rng, ids, 0.5) }
  rows.berths = some_of(edit rng, berth_ids, 0.5).map(id => (id, some_span(edit rng, 3)))
  for kind in kind_ids {
    for person in some_of(edit rng, model.people + rows.people + rows.people, 0.5) {
      rows.held.push(Held { person, kind, valid: some_span(edit rng, 6) })
    }

    for berth in some_of(edit rng, model.berths + rows.berths, 0.4) {
      rows.requirements.push((berth.0, kind))
    }

    for other in some_of(edit rng, kind_ids, 0.08) { rows.substitutes.push((kind, other)) }
  }

  rows
}

// Changes that leave the roster alone don't build shards again, so some have to be like that.
type Focus = anything | renewals | terms

fn Model.only(self, focus: Focus, present: Model, edit rng: Rng) -> Model {
  match focus {
    :anything => self
    :renewals => Model {
      held: @held.filter(it => present.people.has(it.person) and rng.chance(0.4)),
    }
    :terms => Model { berths: @berths, requirements: @requirements, substitutes: @substitutes }
  }
}

// Returns each stretch of consecutive days.
fn stretches(days: [Int]) -> List<Span> {
  firsts = days.filter(day => not days.has(day - 1))
  lasts = days.filter(day => not days.has(day + 1))
  List.filled_by(firsts.size, n => Span { from: spans.Day(firsts[n]), until: spans.Day(lasts[n]) })
}

fn plain_heading(berth: Text, voyage: Span, lines: [Line], away: Int) -> Text {
  short = lines.count(line => not line.1.is_empty())
  var text = "{berth}, {voyage}: {lines.size - short} qualified"
  text.add(if short == 0 { "" } else { ", {short} short" })
  text + if away == 0 { "\n" } else { ", {away} away\n" }
}

fn plain_text(lines: [Line]) -> Text {
  var text = ""
  for (id, gaps) in lines {
    text.add(if gaps.is_empty() { "  qualified" } else { "  missing {gaps.size}" })
    text.add("  {id} Name of {id}\n")
    for (kind, is_held, days) in gaps {
      dates = stretches(days).map(lapse => "{lapse}").join(", ")
      text.add("               {kind}: {if is_held { "not valid {dates}" } else { "not held" }}\n")
    }
  }

  text
}

fn plain_csv(berth: Text, lines: [Line]) -> Text {
  var out = csv.Writer.for_programs(',', line_ending: :lf)
  for (id, gaps) in lines {
    person = [berth, id, "Name of {id}", "{gaps.size}"]
    if gaps.is_empty() { out.write_row(person + ["", "", ""]) }
    for (kind, _, days) in gaps {
      for lapse in stretches(days) {
        out.write_row(person + [kind, "{date_of(lapse.from)}", "{date_of(lapse.until)}"])
      }
    }
  }

  out.take_text()
}

fn Model.report(self, allowed: Size, format: Format, with_away: Bool) -> Text {
  var text = ""
  for (berth, voyage) in @berths.sorted_by(berth => (berth.1, berth.0)) {
    all = @lines(berth, voyage, allowed)
    lines = all.filter(line => with_away or not @is_away(line.0, berth))
    if format is :text {
      text.add(plain_heading(berth, voyage, lines, all.size - lines.size))
    }

    text.add(if format is :csv { plain_csv(berth, lines) } else { plain_text(lines) })
  }

  text
}

fn Model.crew(self, format: Format, only_problems: Bool) -> Text {
  var text = Text(if format is :csv { report.csv_header } else { "" })
  for (berth, voyage) in @berths.sorted_by(berth => (berth.1, berth.0)) {
    lines = @signons.filter(row => row.1 == berth).map(row => @line(row.0, berth))
    if only_problems and lines.any(line => line.1.is_empty()) { continue }
    var open = csv.Writer.for_programs(',', line_ending: :lf)
    open.write_row([berth, "", "", "", "", "", ""])
    text.add(match (format, lines.is_empty()) {
      (:text, true) => "{berth}, {voyage}: open\n"
      (:text, false) => "{berth}, {voyage}: signed on\n{plain_text(lines)}"
      (:csv, true) => open.take_text()
      (:csv, false) => plain_csv(berth, lines)
    })
  }

  text
}

fn Model.holders(self, kind: Text) -> Int {
  accepted = @held.filter(held => held.kind == kind or @substitutes.has((kind, held.kind)))
  Set.of(accepted.map(held => held.person)).size
}

fn expect_agrees(
  database: Database,
  model: Model,
  allowed: Size,
  format: Format,
  with_away: Bool = false,
) {
  expected = model.report(allowed, format, with_away)
  holders = Map.of(kind_ids, kind => (kind, model.holders(kind)))
  for method in Method.all {
    before = Stdout.out.size
    run(database, Question { berths: [], allowed, method, format, with_away }, answers => {
      report.print_all(answers, explains: false, piece_size: 2)
      for inquiry in answers.inquiries {
        for need in inquiry.plan.needs { expect need.holders == holders[need.kind] }
      }
    })

    expect Stdout.out[before..].utf8_lossy() == expected
  }
}

fn expect_crew_agrees(database: Database, model: Model) {
  for format in Format.all {
    for only_problems in [false, true] {
      before = Stdout.out.size
      report.print_crew(crew_of(database, [], format), only_problems)
      expect Stdout.out[before..].utf8_lossy() == model.crew(format, only_problems)
    }
  }
}

// Returns a message for each seafarer and berth that a change both removes and adds.
fn added_again(removed: Model, added: Model) -> List<Text> {
  people = removed.people.filter(id => added.people.has(id)).map(id => "seafarer {id}")
  berths = removed.berths.filter(row => added.berths.any(new => new.0 == row.0))
  (people + berths.map(row => "berth {row.0}")).map(
    what => "{what} is both removed and added; to correct it, add the new row by itself"
  )
}

// Returns a message for each seafarer and berth to remove whose row isn't the saved one.
fn Model.mismatches(self, removed: Model) -> List<Text> {
  removed.misnamed.map(((id, name)) => "seafarer {id} is saved as Name of {id}, not {name}")
    + removed.berths
      .filter(row => not @berths.has(row))
      .map(((id, voyage)) => "berth {id} is saved as {@voyage(id)}, not {voyage}")
}

// The change has to be refused exactly if the model says so, and for one of its reasons.
fn change(
  edit model: Model,
  removed: Model,
  added: Model,
  shard_size: shards.ShardSize,
  allows_short: Bool = false,
) {
  var after = copy model
  after.remove(removed)
  new = added.signons.filter(row => not after.signons.has(row))
  after.add(added)
  var refusals = added_again(removed, added)
  if refusals.is_empty() { refusals = model.mismatches(removed) }
  if refusals.is_empty() { refusals = after.refusals(new, allows_short) }
  store.change(store.open_folder("db"), (edit database) => {
    changes.apply(edit database, removed.batch(), added.batch(), shard_size, allows_short)
  }) catch Refused(e) {
    expect refusals.has(e.reason)
    return
  }

  expect refusals == []
  model = after
}

// If one change is refused for adding what it removes, this starts afresh with two.
fn change_or_start_afresh(
  edit model: Model,
  removed: Model,
  added: Model,
  shard_size: shards.ShardSize,
  allows_short: Bool = false,
) {
  change(edit model, removed, added, shard_size, allows_short)
  if added_again(removed, added).is_empty() { return }
  change(edit model, removed, Model {}, shard_size)
  change(edit model, Model {}, added, shard_size, allows_short)
}

test "after any changes, every method agrees with a day-by-day model" (
  seed: u32,
  shard_size: SmallShard,
) {
  var rng = random.new(seed), model = Model {}
  store.create("db")
  for focus in [
    Focus.anything,
    :renewals,
    :renewals,
    :terms,
    :anything,
    :terms,
    :renewals,
    :anything,
  ] {
    var removed = some_removals(edit rng, model).only(focus, model, edit rng)
    removed.held.retain(_ => focus is :anything)
    var remaining = copy model
    remaining.remove(removed)
    added = some_additions(edit rng, remaining, person_ids).only(focus, remaining, edit rng)
    change_or_start_afresh(edit model, removed, added, shard_size)
    store.compact(store.open_folder("db"), is_forced: rng.chance(0.2))

    database = store.open("db")
    audit.verify(database)
    expect audit.statistics(database).contains("certificates {Set.of(model.held).size}\n")
    for allowed in 0..4 {
      for format in Format.all { expect_agrees(database, model, allowed, format) }
    }
  }
}

test "whatever is tried, sign-ons are refused, shown and left out as the model says" (
  seed: u32,
  shard_size: SmallShard,
) {
  set_time_limit(120s)
  var rng = random.new(seed), model = Model {}
  store.create("db")
  for step in 0..30 {
    // Most changes are only to sign-ons, so that a few pile up between the others.
    (is_wide, focus) = (step % 3 == 0, if step == 0 { :anything } else { Focus.all[rng.below(3)] })
    var removed = Model {}, added = Model {}, remaining = copy model
    if is_wide {
      removed = some_removals(edit rng, model).only(focus, model, edit rng)
      remaining.remove(removed)
      added = some_additions(edit rng, remaining, person_ids).only(focus, remaining, edit rng)
    }

    removed.signons = some_of(edit rng, model.signons, 0.15)
    added.signons = some_of(edit rng, model.signons, 0.15)
    for berth in some_of(edit rng, berth_ids, if is_wide { 0.1 } else { 0.4 }) {
      added.signons.push((person_ids[rng.below(person_ids.size)], berth))
    }

    change_or_start_afresh(edit model, removed, added, shard_size, allows_short: rng.chance(0.5))
    store.compact(store.open_folder("db"), is_forced: rng.chance(0.1))

    database = store.open("db")
    audit.verify(database)
    expect database.signons().map(it => (it.seafarer, it.berth)) == model.signons.sorted()
    expect_crew_agrees(database, model)
    expect_agrees(
      database,
      model,
      rng.below(4),
      Format.all[rng.below(2)],
      with_away: rng.chance(0.2),
    )
  }
}

// Returns the model with `keep` wherever it had `duplicate`.
fn Model.merged(self, keep: Text, duplicate: Text) -> Model {
  Model {
    ..self,
    people: @people.filter(person => person != duplicate),
    held: @held.map(it => if it.person == duplicate { Held { ..it, person: keep } } else { it }),
    signons: @signons.map(row => if row.0 == duplicate { (keep, row.1) } else { row }),
  }
}

fn dumped(sheet: records.Sheet) -> List<Text> {
  var text = List<u8>()
  dump.write_sheet(store.open("db"), sheet, piece => text.extend(piece))
  text.utf8_lossy().lines()[1..].map(line => Text(line))
}

fn plain_line(cells: [Text]) -> Text {
  var out = csv.Writer.for_programs(',', line_ending: :lf)
  out.write_row(cells)
  out.take_text().trim_end()
}

// The merge has to be refused exactly if the model says so. Every row is then compared.
fn merge(edit model: Model, keep: Text, duplicate: Text, shard_size: shards.ShardSize) {
  after = model.merged(keep, duplicate)
  refusals: List<Text> = if keep == duplicate {
    ["{keep} can't be merged with itself"]
  } else if [keep, duplicate].first_where(id => not model.people.has(id)) is some(id) {
    ["there's no seafarer {id}"]
  } else {
    after.refusals([], allows_short: false)
  }

  var people = dumped(:seafarers)
  {
    store.change(
      store.open_folder("db"),
      (edit database) => merges.apply(edit database, keep, duplicate, shard_size),
    )
    expect refusals == []
    model = after
    people.retain(line => line != plain_line([duplicate, "Name of {duplicate}"]))
  } catch Refused(e) {
    expect refusals.has(e.reason)
  }

  held = Set.of(model.held).map(it => {
    plain_line([it.person, it.kind, "{date_of(it.valid.from)}", "{date_of(it.valid.until)}"])
  })

  expect dumped(:seafarers) == people
  expect dumped(:certificates).sorted() == held.sorted()
  expect dumped(:signons) == model.signons.sorted().map(row => plain_line([row.0, row.1]))
}

test "a merge moves every row of one person and no others, or is refused, as the model says" (
  seed: u32,
  shard_size: SmallShard,
) {
  set_time_limit(120s)
  var rng = random.new(seed), model = Model {}
  store.create("db")
  for _ in 0..8 {
    // Renewals leave recent certificates, and thin additions leave room for more of them.
    for focus in [Focus.anything, :renewals] {
      var added = some_additions(edit rng, model, person_ids).only(focus, model, edit rng)
      added.held = some_of(edit rng, added.held, 0.3)
      change(edit model, Model {}, added, shard_size)
    }

    for berth in berth_ids {
      hired = Model { signons: [(person_ids[rng.below(person_ids.size)], berth)] }
      change(edit model, Model {}, hired, shard_size, allows_short: true)
    }

    keep = person_ids[rng.below(person_ids.size)]
    merge(edit model, keep, person_ids[rng.below(person_ids.size)], shard_size)
    database = store.open("db")
    audit.verify(database)
    expect_crew_agrees(database, model)
    expect_agrees(database, model, rng.below(4), Format.all[rng.below(2)])
  }
}

// Returns some removals with one row that's nearly right, and perhaps the right one as well.
fn with_slip(edit rng: Rng, model: Model) -> Model {
  var removed = some_removals(edit rng, model)
  if rng.chance(0.5) and rng.choice(model.people) is some(id) {
    other = person_ids.filter(it => it != id)[rng.below(person_ids.size - 1)]
    names: List<Text> = [
      "Name of {other}",
      "Name of",
      "Name of {id}.",
      "name of {id}",
      "Name  of {id}",
      "of {id}",
    ]
    removed.misnamed.push((id, names[rng.below(names.size)]))
  } else if rng.choice(model.berths) is some((id, voyage)) {
    wrong = match rng.below(3) {
      0 => Span { ..voyage, from: spans.Day(voyage.from - 1) }
      1 => Span { ..voyage, until: spans.Day(voyage.until + 1) }
      else => some_span(edit rng, 3)
    }

    removed.berths.insert(rng.below(removed.berths.size + 1), (id, wrong))
  }

  removed
}

test "a seafarer or a berth is removed by its saved row, and by no other" (
  seed: u32,
  shard_size: SmallShard,
) {
  var rng = random.new(seed), model = Model {}
  store.create("db")
  for _ in 0..8 {
    change(edit model, Model {}, some_additions(edit rng, model, person_ids), shard_size)
    change(edit model, with_slip(edit rng, model), Model {}, shard_size)
    change(edit model, some_removals(edit rng, model), Model {}, shard_size)
    expect dumped(:seafarers).sorted()
      == model.people.map(id => plain_line([id, "Name of {id}"])).sorted()
    expect_agrees(store.open("db"), model, kind_ids.size, :csv)
  }
}

// Checks one kind of answer, since the model is slow for a crowd.
fn expect_crowd_agrees(model: Model, edit rng: Rng) {
  database = store.open("db")
  expect database.schema.shards.any(shard => shard.people > 64)
  audit.verify(database)
  expect_agrees(database, model, rng.below(4), Format.all[rng.below(2)])
  expect_crew_agrees(database, model)
}

test "every method agrees with the model when a shard's bitmaps have several words" (
  seed: u32,
  is_one_shard: Bool,
) {
  set_time_limit(120s)
  var rng = random.new(seed), model = Model {}
  (ids, shard_size) = (List.filled_by(400, n => "p{n}"), if is_one_shard { 400 } else { 100 })
  store.create("db")

  // So few hold the first kind that its index has a list of them, and not a bitmap.
  var crowd = some_additions(edit rng, model, ids)
  crowd.held.retain(held => held.kind != kind_ids[0] or rng.chance(0.03))
  crowd.berths = berth_ids.map(id => (id, some_span(edit rng, 3)))
  for n, id in berth_ids {
    crowd.signons.push((crowd.people[50 * n + rng.below(50)], id))
  }

  change(edit model, Model {}, crowd, shard_size, allows_short: true)
  expect_crowd_agrees(model, edit rng)

  // So few renewals are kept as recent ones.
  held = some_additions(edit rng, model, []).held
  renewals = List.filled_by(16, _ => held[rng.below(held.size)])
  change(edit model, Model {}, Model { held: renewals }, shard_size)
  expect store.open("db").schema.shards.any(shard => shard.recent is not none)
  expect_crowd_agrees(model, edit rng)

  terms = some_additions(edit rng, model, []).only(:terms, model, edit rng)
  change(edit model, Model {}, terms, shard_size)
  expect_crowd_agrees(model, edit rng)

  // Those who stay move to other slots, and some to other words.
  change(edit model, Model { people: some_of(edit rng, model.people, 0.05) }, Model {}, shard_size)
  expect_crowd_agrees(model, edit rng)

  (keep, duplicate) = (rng.below(model.people.size), rng.below(model.people.size))
  merge(edit model, copy model.people[keep], copy model.people[duplicate], shard_size)
  expect_crowd_agrees(model, edit rng)
}

test "a voyage that the index doesn't reach is reported as damage, and isn't answered" {
  voyage = Span { from: 10, until: 20 }
  var model = Model {}
  store.create("db")
  added = Model {
    people: ["p1"],
    held: [Held { person: "p1", kind: "A", valid: voyage }],
    berths: [("b1", voyage)],
    requirements: [("b1", "A")],
  }

  change(edit model, Model {}, added, 1)
  var database = store.open("db")
  database.schema.horizon = voyage
  expect_agrees(database, model, 0, :text)

  too_short: List<Span?> = [none, Span { from: 11, until: 20 }, Span { from: 10, until: 19 }]
  database.schema.horizon = each(too_short)
  question = Question { berths: [], allowed: 0, method: each(Method.all), format: :text }
  expect run(database, question, _ => panic("there's no answer")) fails Damaged { .. }
  expect crew_of(database, [], :text) fails Damaged { .. }
}
