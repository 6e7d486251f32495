// The permits that have been issued.
import ./names { Name }

// Covers each of its crews on each of its shifts.
pub data Permit { id: Name, permit_type: Name, crews: List<Name>, shifts: List<Name> }

// A permit may have several entries, such as one for each crew.
pub type Register { pub readonly permits: List<Permit> = [] }
  // One permit never has two types.
  claim every a in @permits {
    every b in @permits { not conflicts(a, b) }
  }

pub data TwoTypes { earlier_type: Name }

spec fn conflicts(a: Permit, b: Permit) -> Bool {
  a.id.key == b.id.key and a.permit_type.key != b.permit_type.key
}

pub fn Register.new() -> Register { Register {} }

// Fails if the permit is already in the register as another type.
pub fn Register.add(edit self, permit: Permit) {
  claim fails == any earlier in old @permits { conflicts(earlier, permit) }
  claim @permits == if fails { old @permits } else { old @permits + [permit] }

  for earlier in @permits {
    if earlier.id.key == permit.id.key and earlier.permit_type.key != permit.permit_type.key {
      fail TwoTypes { earlier_type: earlier.permit_type }
    }
  }

  @permits.push(permit)
}

pub fn Permit.covers(self, permit_type: Name, crew: Name, shift: Name) -> Bool {
  @permit_type.key == permit_type.key
    and @crews.any(named => named.key == crew.key)
    and @shifts.any(included => included.key == shift.key)
}
