// Prints answers. They're cut into pieces, which cores write at the same time.
import cores
import io
import ./executor { Answers, BerthStatus, CrewAnswer, Inquiry }
import ./groups { Group }
import ./rows { Key }
import ./wording { Wording }

pub const csv_header = "berth,seafarer,name,missing,certificate,first_day,last_day\n"

// A piece of about this many people stays in a core's cache.
const default_piece_size = 2048

// Some words of one tier's bitmap, in one shard.
data Part { misses: Size, share: Size, start: Size, end: Size }

// A berth's first piece has its heading.
data Piece { berth: Size, is_first: Bool, people: Size = 0, parts: List<Part> = [] }

pub fn print_all(answers: Answers, explains: Bool, piece_size: Size = default_piece_size) {
  wordings = answers.inquiries.map(inquiry => Wording.new(inquiry.berth, answers.format))
  pieces = pieces_of(answers, piece_size)
  if pieces.sum(piece => piece.people) <= piece_size {  // That isn't worth starting the cores for.
    for piece in pieces { Written.new(answers, wordings, piece, explains).print() }
    return
  }

  _ = cores.fold(
    pieces,
    :in_order,
    0,
    piece => Written.new(answers, wordings, piece, explains),
    (edit _, take written) => written.print(),
  )
}

type Written { explanation: Text?, output: List<u8> }

fn Written.new(answers: Answers, wordings: [Wording], piece: Piece, explains: Bool) -> Written {
  Written {
    explanation: if explains and piece.is_first { explanation(answers, piece.berth) } else { none },
    output: write_piece(answers, wordings[piece.berth], piece),
  }
}

fn Written.print(self) {
  if @explanation is some(line) { io.print_error(line) }
  print(@output)
}

pub fn print(output: [u8]) { io.with_stdout(add => add(output)) }

fn pieces_of(answers: Answers, piece_size: Size) -> List<Piece> {
  var pieces = List<Piece>()
  for berth in 0..answers.inquiries.size {
    var piece = Piece { berth, is_first: true }
    for misses in 0..(answers.shares.first()?.findings.get(berth)?.tiers.size else 0) {
      for share, each_ in answers.shares {
        tier = each_.findings[berth].tiers[misses]
        words = tier.slots.size
        cuts = min(tier.count.ceil_div(piece_size), words)
        for cut in 0..cuts {
          if piece.people + tier.count / cuts > piece_size {
            pieces.push(replace(edit piece, Piece { berth, is_first: false }))
          }

          piece.parts.push(Part {
            misses,
            share,
            start: words * cut / cuts,
            end: words * (cut + 1) / cuts,
          })

          piece.people += tier.count / cuts
        }
      }
    }

    pieces.push(piece)
  }

  pieces
}

fn write_piece(answers: Answers, wording: Wording, piece: Piece) -> List<u8> {
  var out = List<u8>()
  out.reserve(piece.people * (64 + 64 * (piece.parts.last()?.misses else 0)))
  if piece.is_first and answers.format is :text { out.extend(heading(answers, piece.berth)) }
  for part in piece.parts {
    share = answers.shares[part.share]
    slots = share.findings[piece.berth].tiers[part.misses].slots[part.start..part.end]
    group = Group.new(share.listing, slots, Key(part.start * 64), part.misses, wording)
    group.write(edit out, answers.inquiries[piece.berth].by_name, share.covers)
  }

  out
}

fn heading(answers: Answers, at: Size) -> Text {
  berth = answers.inquiries[at].berth
  qualified = answers.shares.sum(share => share.findings[at].tiers[0].count)
  short = answers.shares.sum(share => share.findings[at].tiers[1..].sum(tier => tier.count))
  away = answers.shares.sum(share => share.findings[at].away)
  var line = "{berth.id}, {berth.voyage}: {qualified} qualified"
  if short > 0 { line.add(", {short} short") }
  if away > 0 { line.add(", {away} away") }
  line + "\n"
}

pub fn print_crew(crew: CrewAnswer, only_problems: Bool) {
  var out = List<u8>()
  if crew.format is :csv { out.extend(csv_header) }
  for status in crew.statuses {
    if only_problems and not status.is_problem() { continue }
    wording = Wording.new(status.berth, crew.format)
    write_crew_heading(edit out, status, wording)

    // A berth's person is written as a group of one.
    occupant = status.occupant else continue
    (share, bit, misses) = (crew.shares[occupant.shard], occupant.slot % 64, occupant.lacking.size)
    slots = [u64(1) << bit]
    group = Group.new(share.listing, slots, occupant.slot - bit, misses, wording)
    group.write(edit out, status.by_name, share.covers)
  }

  print(out)
}

// CSV has no headings, so an open berth needs a line of its own there.
fn write_crew_heading(edit out: List<u8>, status: BerthStatus, wording: Wording) {
  if wording.format is :text {
    state = if status.occupant is none { "open" } else { "signed on" }
    out.extend("{status.berth.id}, {status.berth.voyage}: {state}\n")
  } else if status.occupant is none {
    out.extend(concat([wording.berth, ",,,,,,\n"]))
  }
}

fn explanation(answers: Answers, at: Size) -> Text {
  Inquiry { berth, plan, .. } = answers.inquiries[at]
  method = plan.method else return "{berth.id}: everyone is listed"
  pages = answers.shares.sum(share => share.findings[at].pages_read)
  order = plan.needs.map(need => "{need.kind} ({need.holders})").join(", ")
  "{berth.id}: {method.name} read {pages.with_noun("page", "pages")}: {order}"
}
