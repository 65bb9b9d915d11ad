// Why a command's input is refused, and which reason is reported if a change has several.
import ./labels

// The input breaks a rule, so nothing is done.
pub data Refused { reason: Text, rank: Rank = Rank {} }

// Cores check a change side by side, and each may find a mistake. The one with the lowest rank is
// reported, so the message never depends on how the work was divided. Ranks are compared a field at
// a time.
pub data Rank {
  fault: Fault = :other,
  kind_order: Size = 0,  // Where a certificate's kind first comes, among those to remove.
  joined: Size = 0,      // When that certificate's holder was added.
  id: List<u8> = [],     // The seafarer or the berth that's at fault.
}

// What a change can get wrong, in the order that it's reported. Any other mistake ends the command
// as soon as it's found, so it's never compared.
pub type Fault =
  | added_again
  | unknown_former_holder
  | absent_certificate
  | absent_listing
  | absent_leaver
  | absent_berth
  | two_names
  | unknown_holder
  | bad_berth
  | other

pub fn Rank.comes_before(self, other: Rank) -> Bool {
  (Int(@fault), @kind_order, @joined, @id)
    < (Int(other.fault), other.kind_order, other.joined, other.id)
}

pub fn no_seafarer(id: [u8], fault: Fault = :other) -> Refused {
  about(id, fault, "there's no seafarer {labels.text(id)}")
}

pub fn no_berth(id: Str, fault: Fault) -> Refused { about(id, fault, "there's no berth {id}") }

// It looks like a correction, but a seafarer or a berth would lose all of its other rows.
pub fn added_again(noun: Str, id: [u8]) -> Refused {
  advice = "to correct it, add the new row by itself"
  about(id, :added_again, "{noun} {labels.text(id)} is both removed and added; {advice}")
}

// Either version could be the right one.
pub fn given_twice(noun: Str, id: [u8], fault: Fault) -> Refused {
  about(id, fault, "{noun} {labels.text(id)} is given twice, with different details")
}

// A row to remove has to match in full, so that a mistyped id can't remove something else.
pub fn not_as_saved(noun: Str, id: [u8], saved: [u8], given: [u8], fault: Fault) -> Refused {
  difference = "is saved as {labels.text(saved)}, not {labels.text(given)}"
  about(id, fault, "{noun} {labels.text(id)} {difference}")
}

fn about(id: [u8], fault: Fault, take reason: Text) -> Refused {
  Refused { reason, rank: Rank { fault, id: copy id } }
}
