// Some rows only make sense if another row bears them out, as a withdrawal needs a grant. That row
// may come later, so the refusal is held until all the files have been read.
import ./sheet { BadRecord }

// For each name that's in doubt, the refusal of the first row that had it.
pub type Doubts<Name: Key + Copy + Owned> { refusals: Map<Name, BadRecord> }

pub fn Doubts.new<Name: Key + Copy + Owned>() -> Doubts<Name> { Doubts { refusals: Map() } }

pub fn Doubts.raise(edit self, name: Name, refusal: fn() -> BadRecord) {
  _ = @refusals.get_or_insert_by(name, refusal)
}

// A row has borne the name out.
pub fn Doubts.settle(edit self, name: Name) { _ = @refusals.swap_remove(name) }

pub fn Doubts.unsettled(self) -> List<BadRecord> { @refusals.values() }

// `refusals` are all of one file. Of two on the same line, the one that's listed first is chosen.
pub fn refuse_first(refusals: [BadRecord]) {
  if refusals.min_by(refusal => refusal.line) is some(first) { fail first }
}
