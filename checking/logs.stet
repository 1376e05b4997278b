// The residues that a run keeps along the way, so that two runs can be compared as they go.

import big { Nat }
import bytes { Bytes }
import ./checksums { checksum_words, mix }

// The squarings from one entry to the next.
pub type Spacing = Size where it >= 1

// `residue` is that of the value after exactly that many squarings, written as a Verdict's is.
pub data LogEntry { squarings: Size, residue: Text }

// Returns a number's lowest 64 bits.
pub fn residue_of(value: Nat) -> u64 {
  claim result == value.value() % (1 << 64)

  value.low_limbs(1)[0]
}

pub fn residue_text(residue: u64) -> Text { residue.hex(16).upper_ascii() }

// An entry's count comes from its position, so none can be repeated or out of order. The checksum
// is extended with each entry and never worked out again, so a new entry can't hide earlier damage.
pub type ResidueLog {
  pub readonly spacing: Spacing?,
  pub readonly residues: List<u64>,
  checksum: u64,
}

pub ResidueLog is Bytes

pub fn ResidueLog.new(spacing: Spacing?) -> ResidueLog {
  claim result.spacing == spacing and result.residues.is_empty() and result.is_intact()

  ResidueLog { spacing, residues: [], checksum: checksum_words(spacing else 0, []) }
}

pub fn ResidueLog.is_intact(self) -> Bool {
  @checksum == checksum_words(@spacing else 0, @residues)
}

// Whether there's an entry for each multiple of the spacing up to `done`, and for no other.
pub fn ResidueLog.is_complete(self, done: Size) -> Bool {
  @residues.size == if @spacing is some(spacing) { done / spacing } else { 0 }
}

// Returns how far a run that's at `done` is from its next entry.
pub fn ResidueLog.squarings_to_entry(self, done: Size) -> Spacing? {
  spacing = try @spacing
  spacing - done % spacing
}

// Takes the verified value after `done` squarings, and keeps its residue if an entry is due.
pub fn ResidueLog.record(edit self, done: Size, value: Nat) {
  spec is_due = (old @spacing) is some(step) and done % step == 0

  claim @spacing == old @spacing and (old @residues).is_prefix_of(@residues)
  claim @residues.size == (old @residues).size + Int(is_due)
  claim if is_due { @residues[@residues.size - 1] == value.value() % (1 << 64) }
  claim if (old self).is_intact() { @is_intact() }

  if @spacing is some(spacing) and done % spacing == 0 {
    residue = residue_of(value)
    @checksum = mix(@checksum, residue)
    @residues.push(residue)
  }
}

// A run that goes no further than its next entry has passed a multiple just if it stops on one.
pub proof fn passes_no_multiple(from: Int, to: Int, spacing: Int) {
  require spacing > 0, 0 <= from < to <= from + spacing - from % spacing
  claim to / spacing == from / spacing + Int(to % spacing == 0)
}

pub fn ResidueLog.entries(self) -> List<LogEntry> {
  claim if @spacing is some(spacing) {
    result.size == @residues.size and every at in 0..result.size {
      result[at].squarings == (at + 1) * spacing
        and result[at].residue == residue_text(@residues[at])
    }
  } else {
    result.is_empty()
  }

  spacing = @spacing else return []
  List.filled_by(@residues.size, at => {
    LogEntry { squarings: (at + 1) * spacing, residue: residue_text(@residues[at]) }
  })
}
