// Divides a change to the seafarers and their certificates among the cores, by ranges of ids, and
// gathers the shards that they write.
import cores
import ./batches { Batch, Range }
import ./columns
import ./database { Database }
import ./page_file { Draft, PageFile }
import ./recent
import ./refusals { Refused }
import ./roster { Ids }
import ./rows { Row }
import ./seafarer_changes { Change }
import ./shards { Shard, ShardContents, ShardSize, Terms }

// What all of a change's jobs have in common.
pub data Work { change: Change, terms: Terms, is_index_stale: Bool, shard_size: ShardSize }

// Replaces the database's shards. If there's already a `refusal`, or a job finds one, it fails with
// the one that ranks first.
pub fn run_all(edit database: Database, work: Work, take refusal: Refused?) {
  done = cores.fold(
    jobs_for(database.schema.shards, work.change.added.batch, work.shard_size),
    :in_order,
    Progress { end: database.file.end, refusal },
    job => work.run(job, database),
    (edit progress, take outcome) => progress.add(outcome, database.file),
  )

  if done.refusal is some(first) { fail first }
  database.schema.shards = take done.shards
  database.file.grow_to(done.end)
}

// One core's work: a range of ids, in the shard with this position. There's none at first.
data Job { range: Range, shard: Size?, is_whole_shard: Bool }

// A job may get this many shards' worth of people that its samples didn't stand for. With the four
// or fewer that it's known to have, that's well within the 32 that a row's key can number.
const max_unsampled_shards = 16

// Makes a job of each shard, or several if it would gain a shard's worth of people.
fn jobs_for(present: [Shard], added: Batch, shard_size: ShardSize) -> List<Job> {
  // Each run may have `stride - 1` ids in a range after its last sample there. Those can all fall
  // in one job, so the more runs there are, the closer the samples have to be.
  unsampled_per_run = max_unsampled_shards * shard_size / max(added.seafarers.size, 1)
  stride = min(shard_size.ceil_div(64), unsampled_per_run + 1)
  samples = batches.sample_ids(added.seafarers, stride)
  var jobs = List<Job>(), sample: Size = 0
  for at in 0..max(present.size, 1) {
    shard = if present.is_empty() { none } else { some(at) }
    end = present.get(at + 1)?.first_id
    var start = if at == 0 { List<u8>() } else { copy present[at].first_id }
    var gained = 0, is_whole_shard = true
    while samples.get(sample) is some(id) and batches.is_before(id, end) {
      if gained >= shard_size and start < id {
        is_whole_shard = false
        jobs.push(Job { range: Range { start, end: id }, shard, is_whole_shard })
        (start, gained) = (id, 0)
      }

      gained += stride
      sample += 1
    }

    jobs.push(Job { range: Range { start, end }, shard, is_whole_shard })
  }

  jobs
}

// The shards that a job leaves in its range, with their new pages.
type Outcome = done(List<Shard>, Draft) | refused(Refused)

fn Work.run(self, job: Job, database: Database) -> Outcome {
  var draft = database.file.draft(), contents = ShardContents.new(@terms.substitutes.size)
  if job.shard is some(at) {
    shard = database.schema.shards[at]
    if job.is_whole_shard and @amended(shard, job.range, database.file, edit draft) is some(kept) {
      return :done([kept], draft)
    }

    contents = shard.read_contents(database.file, @terms.substitutes.size)
    if not job.is_whole_shard { contents = part_in(contents, job.range) }
  }

  seafarer_changes.apply(edit contents, @change, job.range) catch refusal {
    return :refused(refusal)
  }

  written = write_shards(contents, @terms, @shard_size, edit draft)
  :done(written, draft)
}

// Returns the shard as it is after the change, unless it has to be built again. It doesn't if all
// that it gets is a few more certificates, or a new index.
fn Work.amended(self, shard: Shard, range: Range, file: PageFile, edit draft: Draft) -> Shard? {
  (removed, added) = (@change.removed.batch, @change.added.batch)
  if batches.has_any(removed.seafarers, range)
      or batches.has_any(removed.certificates, range)
      or batches.has_any(added.seafarers, range) {
    return none
  }

  count = batches.count_certificates(added.certificates, range)
  var amended = copy shard
  if count == 0 {
    if @is_index_stale { amended.reindex(file, @terms, edit draft) }
    return amended
  }

  if @is_index_stale or count > recent.limit(shard.people) { return none }
  var new = List.filled(@terms.substitutes.size, List<Row>())
  id_page = file.read(shard.ids)
  ids = Ids.read(id_page)
  if seafarer_changes.gather(edit new, @change.added, range, (id, _) => ids.find(id)) is not none {
    return none  // Building it will find the stranger, and refuse the change.
  }

  if amended.add_recent(file, new, @terms, edit draft) { amended } else { none }
}

fn part_in(contents: ShardContents, range: Range) -> ShardContents {
  ids = contents.roster.ids
  start = columns.search(0, ids.count(), at => ids.at(at).less(range.start))
  end = columns.search(start, ids.count(), at => batches.is_before(ids.at(at), range.end))
  contents.part(start, end)
}

fn write_shards(
  contents: ShardContents,
  terms: Terms,
  shard_size: ShardSize,
  edit draft: Draft,
) -> List<Shard> {
  people = contents.roster.count()
  if people == 0 { return [] }
  if people <= 2 * shard_size { return [contents.write(terms, edit draft)] }
  count = people / shard_size
  List.filled_by(count, n => {
    contents.part(people * n / count, people * (n + 1) / count).write(terms, edit draft)
  })
}

// `end` is where the next draft goes. All jobs run, so that the refusal is always the same one.
data Progress { shards: List<Shard> = [], end: Size, refusal: Refused? }

fn Progress.add(edit self, take outcome: Outcome, file: PageFile) {
  match take outcome {
    :refused(found) => if not (@refusal is some(first) and first.rank.comes_before(found.rank)) {
      @refusal = found
    }
    :done(written, draft) => if @refusal is none {
      file.write_draft(draft, @end)
      for shard in take written {
        @shards.push(shard)
        @shards[@shards.size - 1].each_extent((edit extent) => extent = draft.placed(extent, @end))
      }

      @end += draft.size()
    }
  }
}
