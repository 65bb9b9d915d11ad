// Prints answers. They're cut into pieces, which cores write at the same time.
import cores
import io
import ./bitmaps
import ./dates
import ./executor { Answers, Berth, BerthStatus, CrewAnswer, Inquiry }
import ./labels { Labels, Phrase }
import ./lapses { Cover }
import ./listing { Format, Listing }
import ./rows { Key, Row }
import ./spans { Span, date_of }

pub const csv_header = "berth,seafarer,name,missing,certificate,first_day,last_day\n"

// A piece of about this many people stays in a core's cache.
const default_piece_size = 2048

// Some words of one tier's bitmap, in one shard.
data Part { misses: Size, share: Size, start: Size, end: Size }

// A berth's first piece has its heading.
data Piece { berth: Size, is_first: Bool, people: Size = 0, parts: List<Part> = [] }

pub fn print_all(answers: Answers, explains: Bool, piece_size: Size = default_piece_size) {
  wordings = answers.inquiries.map(inquiry => Wording.new(inquiry.berth, answers.format))
  pieces = pieces_of(answers, piece_size)
  if pieces.sum(piece => piece.people) <= piece_size {  // That isn't worth starting the cores for.
    for piece in pieces { Written.new(answers, wordings, piece, explains).print() }
    return
  }

  _ = cores.fold(
    pieces,
    :in_order,
    0,
    piece => Written.new(answers, wordings, piece, explains),
    (edit _, take written) => written.print(),
  )
}

type Written { explanation: Text?, output: List<u8> }

fn Written.new(answers: Answers, wordings: [Wording], piece: Piece, explains: Bool) -> Written {
  Written {
    explanation: if explains and piece.is_first { explanation(answers, piece.berth) } else { none },
    output: write_piece(answers, wordings[piece.berth], piece),
  }
}

fn Written.print(self) {
  if @explanation is some(line) { io.print_error(line) }
  print(@output)
}

pub fn print(output: [u8]) { io.with_stdout(add => add(output)) }

fn pieces_of(answers: Answers, piece_size: Size) -> List<Piece> {
  var pieces = List<Piece>()
  for berth in 0..answers.inquiries.size {
    var piece = Piece { berth, is_first: true }
    for misses in 0..(answers.shares.first()?.findings.get(berth)?.tiers.size else 0) {
      for share, each_ in answers.shares {
        tier = each_.findings[berth].tiers[misses]
        words = tier.slots.size
        cuts = min(tier.count.ceil_div(piece_size), words)
        for cut in 0..cuts {
          if piece.people + tier.count / cuts > piece_size {
            pieces.push(replace(edit piece, Piece { berth, is_first: false }))
          }

          piece.parts.push(Part {
            misses,
            share,
            start: words * cut / cuts,
            end: words * (cut + 1) / cuts,
          })

          piece.people += tier.count / cuts
        }
      }
    }

    pieces.push(piece)
  }

  pieces
}

// What a berth's lines have in common. `absent` has the line for each requirement that isn't held
// at all, and `lapsed` the start of one for each that has lapsed.
type Wording { format: Format, voyage: Span, berth: List<u8>, absent: Labels, lapsed: Labels }

fn Wording.new(about: Berth, format: Format) -> Wording {
  voyage = about.voyage
  var berth = List<u8>(), absent = Labels.new(), lapsed = Labels.new()
  listing.add_cell(edit berth, about.id)
  for kind in about.kinds {
    match format {
      :text => {
        absent.push("               {kind}: not held\n")
        lapsed.push("               {kind}: not valid ")
      }
      :csv => {
        var cell = List<u8>()
        listing.add_cell(edit cell, kind)
        absent.push(concat([cell, ",{date_of(voyage.from)},{date_of(voyage.until)}\n"]))
        lapsed.push(concat([cell, ","]))
      }
    }
  }

  lapsed.pad()
  Wording { format, voyage, berth, absent, lapsed }
}

// Returns what comes before and after a person's id and name.
fn Wording.around_person(self, misses: Size) -> (Phrase, Phrase) {
  match @format {
    :text =>
      (Phrase(if misses == 0 { "  qualified  " } else { "  missing {misses}  " }), Phrase("\n"))
    :csv =>
      (Phrase(concat([@berth, ","])), Phrase(if misses == 0 { ",0,,,\n" } else { ",{misses}," }))
  }
}

fn write_piece(answers: Answers, wording: Wording, piece: Piece) -> List<u8> {
  var out = List<u8>()
  out.reserve(piece.people * (64 + 64 * (piece.parts.last()?.misses else 0)))
  if piece.is_first and answers.format is :text { out.extend(heading(answers, piece.berth)) }
  for part in piece.parts {
    share = answers.shares[part.share]
    slots = share.findings[piece.berth].tiers[part.misses].slots[part.start..part.end]
    (before, after) = wording.around_person(part.misses)
    people = People { listing: share.listing, slots, start: Key(part.start * 64), before, after }

    if part.misses == 0 {
      write_qualified(edit out, people)
    } else {
      kinds = answers.inquiries[piece.berth].by_name
      write_short(edit out, people, part.misses, kinds, share.covers, wording)
    }
  }

  out
}

fn heading(answers: Answers, at: Size) -> Text {
  berth = answers.inquiries[at].berth
  qualified = answers.shares.sum(share => share.findings[at].tiers[0].count)
  short = answers.shares.sum(share => share.findings[at].tiers[1..].sum(tier => tier.count))
  away = answers.shares.sum(share => share.findings[at].away)
  var line = "{berth.id}, {berth.voyage}: {qualified} qualified"
  if short > 0 { line.add(", {short} short") }
  if away > 0 { line.add(", {away} away") }
  line + "\n"
}

pub fn print_crew(crew: CrewAnswer, only_problems: Bool) {
  var out = List<u8>()
  if crew.format is :csv { out.extend(csv_header) }
  for status in crew.statuses {
    if status.is_problem() or not only_problems { write_status(edit out, crew, status) }
  }

  print(out)
}

// A berth's person is written as a tier of one.
fn write_status(edit out: List<u8>, crew: CrewAnswer, status: BerthStatus) {
  wording = Wording.new(status.berth, crew.format)
  if crew.format is :text {
    state = if status.occupant is none { "open" } else { "signed on" }
    out.extend("{status.berth.id}, {status.berth.voyage}: {state}\n")
  } else if status.occupant is none {
    out.extend(concat([wording.berth, ",,,,,,\n"]))
  }

  occupant = status.occupant else return
  (share, misses, bit) = (crew.shares[occupant.shard], occupant.lacking.size, occupant.slot % 64)
  (before, after) = wording.around_person(misses)
  slots = [u64(1) << bit]
  people = People { listing: share.listing, slots, start: occupant.slot - bit, before, after }
  if misses == 0 {
    write_qualified(edit out, people)
  } else {
    write_short(edit out, people, misses, status.by_name, share.covers, wording)
  }
}

// Some people of one tier. `slots` has their bits, from the slot `start` on.
type People { listing: read Listing, slots: [u64], start: Key, before: Phrase, after: Phrase }

inline fn People.add_to(self, edit out: List<u8>, at: Size) {
  @before.add_to(edit out)
  @listing.people.add_to(edit out, @listing.position(@start + at))
  @after.add_to(edit out)
}

simd fn write_qualified(edit out: List<u8>, people: People) {
  bitmaps.each_slot(people.slots, at => people.add_to(edit out, at))
}

// Looks up every requirement again, for all of the people at once. So no method's word is taken for
// how many gaps a person has.
simd fn write_short(
  edit out: List<u8>,
  people: People,
  misses: Size,
  kinds: [Size],
  covers: [Cover?],
  wording: Wording,
) {
  // Each person has `misses` places in `gaps`, for the numbers of their lines.
  var next = List.filled(people.slots.size * 64, u32(0)), places: Size = 0
  bitmaps.each_slot(people.slots, at => {
    next[at] = u32(places)
    places += misses
  })

  var gaps = List.filled(places, u32(0)), lines = copy wording.absent
  var lacking = List.filled(people.slots.size, u64(0))
  for position, kind in kinds {
    cover = covers[kind] else panic("a tier with gaps has had every index read")
    for n, edit word in lacking { word = people.slots[n] & ~cover.held[people.start / 64 + n] }
    bitmaps.each_slot(lacking, at => {
      gaps[next[at]] = u32(position)
      next[at] += 1
    })

    found = cover.lapses(wording.voyage, people.slots, people.start)
    for n, lapse in found {
      at = rows.key(lapse) - people.start
      if n == 0 or rows.key(found[n - 1]) != rows.key(lapse) {
        gaps[next[at]] = u32(lines.count())
        next[at] += 1
        wording.lapsed.add_to(edit lines.bytes, position)
      } else if wording.format is :text {
        lines.bytes.extend(", ")
      } else {
        lines.bytes.push('\n')
        people.add_to(edit lines.bytes, at)
        wording.lapsed.add_to(edit lines.bytes, position)
      }

      add_days(edit lines.bytes, lapse, wording.format)
      if n + 1 == found.size or rows.key(found[n + 1]) != rows.key(lapse) {
        lines.bytes.push('\n')
        lines.end_label()
      }
    }
  }

  lines.pad()
  var place: Size = 0
  bitmaps.each_slot(people.slots, at => {
    if next[at] != place + misses { panic("a method miscounted someone's gaps") }
    for n in 0..misses {
      if n == 0 or wording.format is :csv { people.add_to(edit out, at) }
      lines.add_long_to(edit out, gaps[place + n])
    }

    place += misses
  })
}

inline fn add_days(edit out: List<u8>, lapse: Row, format: Format) {
  dates.add(edit out, rows.from(lapse))
  if format is :csv {
    out.push(',')
    dates.add(edit out, rows.until(lapse))
  } else if rows.from(lapse) != rows.until(lapse) {
    out.extend(" to ")
    dates.add(edit out, rows.until(lapse))
  }
}

fn explanation(answers: Answers, at: Size) -> Text {
  Inquiry { berth, plan, .. } = answers.inquiries[at]
  method = plan.method else return "{berth.id}: everyone is listed"
  pages = answers.shares.sum(share => share.findings[at].pages_read)
  order = plan.needs.map(need => "{need.kind} ({need.holders})").join(", ")
  "{berth.id}: {method.name} read {pages.with_noun("page", "pages")}: {order}"
}
