// Invents an agency's records. The same seed always gives the same ones.
import random { Rng }
import ./records { Sheet }
import ./spans { Day, date_of }

pub data Agency {
  seafarers: u32 = 1000,  // how many seafarers to invent
  berths: u32 = 20,       // how many berths to invent
  seed: u32 = 1,          // the same seed gives the same records
}

// Nobody is signed on yet.
pub const sheets: List<Sheet> = [:seafarers, :certificates, :berths, :requirements, :substitutes]

// Voyages start in the half year from this day, which is 2027-02-01.
const season = 20_850

const common_kinds: List<Text> = ["SEAFARERS-BOOK", "BASIC-TRAINING", "MEDICAL", "SECURITY"]

// `share` is the part of the seafarers who have the rank. Each ship has one berth for each.
table Rank | share: F64 | kinds: Str {
  master   | 0.03       | "MASTER RADIO FIRE-FIGHTING"
  mate     | 0.12       | "DECK-OFFICER RADIO FIRE-FIGHTING"
  engineer | 0.15       | "ENGINE-OFFICER FIRE-FIGHTING"
  able     | 0.3        | "ABLE-DECK SURVIVAL-CRAFT"
  oiler    | 0.25       | "ABLE-ENGINE"
  cook     | 0.15       | "SHIPS-COOK"
}

// What a ship's trade asks of all its crew, and the part of the seafarers who have that.
table Trade | share: F64 | kind: Str {
  tanker    | 0.2        | "TANKER"
  cruise    | 0.1        | "CROWD-MANAGEMENT"
  gas       | 0.03       | "GAS-TANKER"
  polar     | 0.004      | "POLAR"
}

const substitutes = "DECK-OFFICER,MASTER\nABLE-DECK,DECK-OFFICER\nABLE-ENGINE,ENGINE-OFFICER\n"

const given_names = "Ana Arnel Benigno Carmela Danilo Efren Imelda Jomar Liza Marites Nestor Rodel"
const surnames = "Aquino Bautista Cruz Dizon Garcia Macaraeg Mendoza Peña Reyes Santos Villanueva"

pub fn write_sheet<E>(agency: Agency, sheet: Sheet, add: fn([u8]) fails E) {
  var rng = random.stream(agency.seed, Int(sheet))
  add("{sheet.header}\n")
  match sheet {
    :seafarers => for person in 0..agency.seafarers {
      add("{person_id(person)},{pick(edit rng, given_names)} {pick(edit rng, surnames)}\n")
    }
    :certificates => for person in 0..agency.seafarers {
      add(certificates(edit rng, person_id(person)))
    }
    :berths => for berth in 0..agency.berths {
      var ship = random.stream(agency.seed, sheets.size + berth / Rank.all.size)
      start = season + ship.below(180)
      add("{berth_id(berth)},{dates(start, start + ship.between(60, 270))}\n")
    }
    :requirements => for berth in 0..agency.berths {
      for kind in kinds_of(rank_of(berth)) { add("{berth_id(berth)},{kind}\n") }

      // One ship in five is in no special trade.
      if Trade.all.get(berth / Rank.all.size % (Trade.all.size + 1)) is some(trade) {
        add("{berth_id(berth)},{trade.kind}\n")
      }
    }
    :substitutes => add(substitutes)
    :signons => {}
  }
}

// Returns one person's rows. A few lack something, and renewals come early, on time or late.
fn certificates(edit rng: Rng, id: Str) -> Text {
  rank = Rank.all[rng.weighted(Rank.all.map(each => each.share)) else panic("ranks have shares")]
  var kinds = kinds_of(rank).filter(_ => rng.chance(0.96)), rows = ""
  for trade in Trade.all {
    if rng.chance(trade.share) { kinds.push(trade.kind) }
  }

  for kind in kinds {
    term = if kind == "MEDICAL" { 730 } else { 1826 }
    last = season - 30 + rng.below(term)
    rows.add("{id},{kind},{dates(last - term + 1, last)}\n")
    if rng.chance(0.02) {
      rows.add("{id},{kind},{dates(last - rng.below(term), last)}\n")
    }

    if last < season + 450 and rng.chance(0.7) {
      renewed = last + 1 + [0, 0, 0, -20, 3][rng.below(5)]
      rows.add("{id},{kind},{dates(renewed, renewed + term - 1)}\n")
    }
  }

  rows
}

fn kinds_of(rank: Rank) -> List<Text> { common_kinds + rank.kinds.words().map(kind => Text(kind)) }

fn rank_of(berth: Size) -> Rank { Rank.all[berth % Rank.all.size] }

fn person_id(person: Size) -> Text { "S{(person + 1).zero_pad(7)}" }

fn berth_id(berth: Size) -> Text {
  "SHIP{berth / Rank.all.size + 1}-{rank_of(berth).name.upper_ascii()}"
}

fn dates(from: Int, until: Int) -> Text { "{date_of(Day(from))},{date_of(Day(until))}" }

fn pick(edit rng: Rng, words: Str) -> Text {
  rng.choice(words.words().list()) else panic("there are words to pick from")
}
