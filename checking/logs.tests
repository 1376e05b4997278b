// These damage a log as faulty memory would, for the tests of whole runs.
pub fn damage_residue(edit log: ResidueLog, at: Size, bit: Size) {
  log.residues[at] ^= u64(1) << bit
}

pub fn damage_spacing(edit log: ResidueLog, spacing: Spacing?) { log.spacing = spacing }
