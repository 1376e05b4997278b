import ../plain { nat }

const sample = Bits { count: 8, number: nat(0b0110_1001) }

expect sample.slice(1, 5) == Bits { count: 4, number: nat(0b1101) }
expect sample.slice(0, 8) == sample and sample.slice(8, 8) == Bits.zeros(0)
expect not sample.is_set(0) and sample.is_set(1) and sample.is_set(7)

// A task may ask for more squarings than there's memory for bits.
expect Bits.zeros(1 << 50).slice(5, 1 << 49) == Bits.zeros((1 << 49) - 5)
