// What it means for each measurement on some lines to count once, for claims to use, and the steps
// that prove it as a line is added or deleted. Like layout.stet, it shares no code with the reader.
import ./layers { Measurement, Pole }
import ./layout { layer_on }
import ./tensor { PoleSum }

// A pole for each line that holds a measurement.
pub spec fn poles_on(lines: [List<u8>]) -> List<Pole> {
  opaque

  lines.flat_map(line => if layer_on(line) is some(layer) { [layer.pole()] } else { [] })
}

// Whether these are all the lines' measurements, in order, with the lines numbered from 1.
pub spec fn are_measurements_on(kept: [Measurement], lines: [List<u8>]) -> Bool {
  opaque

  are_genuine = every one in kept {
    1 <= one.line_number <= lines.size and poles_on([lines[one.line_number - 1]]) == [one.pole]
  }

  are_complete = every at, line in lines {
    layer_on(line) is none or any one in kept { one.line_number == at + 1 }
  }

  are_in_order = every later in 0..kept.size {
    every earlier in 0..later { kept[earlier].line_number < kept[later].line_number }
  }

  kept.size == poles_on(lines).size and are_genuine and are_complete and are_in_order
}

// The sum of some lines, with the next line's pole added if it has one, is the sum of them all.
pub proof fn one_more_line(sum: PoleSum, lines: [List<u8>], line: [u8]) {
  require sum.is_sum_of(poles_on(lines))

  claim if layer_on(line) is none { sum.is_sum_of(poles_on(lines + [line])) }
  claim if layer_on(line) is some(layer) and sum.plus(layer.pole()) returns next {
    next.is_sum_of(poles_on(lines + [line]))
  }

  prove if layer_on(line) is some(layer) and layer.pole() returns pole {
    poles_on(lines + [line]) == poles_on(lines) + [pole]
  }
}

// The same goes for the measurements that are kept.
pub proof fn one_more_measurement(kept: [Measurement], lines: [List<u8>], line: [u8]) {
  require are_measurements_on(kept, lines)

  claim if layer_on(line) is none { are_measurements_on(kept, lines + [line]) }
  claim if layer_on(line) is some(layer) and layer.pole() returns pole {
    every next: Measurement {
      if next.line_number == lines.size + 1 and next.pole == pole {
        are_measurements_on(kept + [next], lines + [line])
      }
    }
  }

  prove poles_on(lines + [line]) == poles_on(lines) + poles_on([line])
}

// Deleting a line takes its pole out of the sum, if it has one.
pub proof fn one_line_fewer(sum: PoleSum, lines: [List<u8>], at: Int, rest: PoleSum) {
  require 0 <= at < lines.size
  require sum.is_sum_of(poles_on(lines)), rest.is_sum_of(poles_on(lines[..at] + lines[at + 1..]))

  claim if layer_on(lines[at]) is none { rest == sum }
  claim if poles_on([lines[at]]) is [pole] { sum.minus(pole) returns _ and sum.minus(pole) == rest }

  (before, after) = (poles_on(lines[..at]), poles_on(lines[at + 1..]))
  prove lines == lines[..at] + [lines[at]] + lines[at + 1..]
  prove poles_on(lines) == before + poles_on([lines[at]]) + after
  prove poles_on(lines[..at] + lines[at + 1..]) == before + after
}
