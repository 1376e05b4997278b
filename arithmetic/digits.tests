import random
import ../plain { Flip }
import ./fft
import ./forms { Ending }

type Bits = Int where 1000 <= it <= 4000

test "the digits cover each bit once, in order" (n: Bits) {
  layout = Layout.new(Form { k: 1, n, ending: :minus_one }, each(16, 20, 28), 1)
  var next = 0
  for slot in slot_of_column {
    for place in layout.places {
      pattern = layout.patterns[place.pattern]
      expect place.start + pattern.starts[slot] == next
      expect 0 <= pattern.widths[slot] - n / (columns * layout.places.size) <= 1
      next += pattern.widths[slot]
    }
  }

  expect next == n
}

test "a row's digits come back from its values, times k" (n: Bits, ending: Ending, seed: Int) {
  k: u64 = each(1, 3, 557)
  layout = Layout.new(Form { k, n, ending }, 16, 1)
  var rng = random.new(seed), strain = Strain {}
  for place in layout.places {
    var digits = no_slots
    for slot in slot_of_column { digits[slot] = F64(rng.between(-100_000, 100_000)) }
    found = layout.digits_of(layout.values_of(digits, place), place, edit strain)
    for slot, digit in digits { expect found[slot] == digit * F64(k) }
  }

  expect layout.is_safe(strain)
}

test "a digit that's far from whole, or too large to tell, isn't safe" {
  layout = Layout.new(Form { k: 1, n: 4000, ending: :minus_one }, 16, 1)
  place = layout.places[3]
  var digits = no_slots, strain = Strain {}
  digits[slot_of_column[each(0..columns)]] = each(7.45, -7.45, F64(-3 << 51), F64(5 << 47))
  _ = layout.digits_of(layout.values_of(digits, place), place, edit strain)
  expect not layout.is_safe(strain)
}

// Returns a copy for each of a layout's tables, with one bit flipped in it.
pub fn with_each_flip(layout: Layout, flip: Flip) -> List<Layout> {
  var copies = List.filled(10, layout)
  (pattern, row) = (flip.place_in(layout.patterns.size), flip.place_in(layout.places.size))
  copies[0].k ^= u64(1) << flip.bit
  fft.flip_in_row(edit copies[1].to_values[flip.place_in(lanes)], flip)
  fft.flip_in_row(edit copies[2].to_digits[flip.place_in(lanes)], flip)
  flip.in_float(edit copies[3].patterns[pattern].weights[flip.slot])
  flip.in_float(edit copies[4].patterns[pattern].unweights[flip.slot])
  flip.in_float(edit copies[5].patterns[pattern].bases[flip.slot])
  flip.in_float(edit copies[6].patterns[pattern].inverse_bases[flip.slot])
  flip.in_int(edit copies[7].patterns[pattern].widths[flip.slot])
  flip.in_float(edit copies[8].places[row].weight)
  flip.in_float(edit copies[9].places[row].unweight)
  copies
}

// The same for its indexes, which may cause a panic if they're used.
pub fn with_each_bad_index(layout: Layout, flip: Flip) -> List<Layout> {
  var copies = List.filled(3, layout)
  (pattern, row) = (flip.place_in(layout.patterns.size), flip.place_in(layout.places.size))
  flip.in_int(edit copies[0].patterns[pattern].starts[flip.slot])
  copies[1].places[row].start = flip.of_size(layout.places[row].start)
  copies[2].places[row].pattern ^= u8(1) << (flip.bit % 8)
  copies
}
