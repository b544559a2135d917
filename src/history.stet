// The results that a plan is made from, and the changes that the drive has had since.
import ./definition { Definition, Name, Settings }
import ./proposal { NamedChange, Outcome }

// The definition is the revision that it was adopted under, which has its kind's rules.
pub data Adopted { change: Frozen<NamedChange>, definition: Frozen<Definition> }

pub data PastResult {
  id: Name,
  configuration: Settings,
  outcome: Outcome,
  after_change: Size = 0,  // The number of the last adopted change that the tested drives had.
}

// An adopted change's number is its position plus 1.
pub data History { adopted: List<Adopted> = [], results: List<PastResult> }
