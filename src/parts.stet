// The parts that a caller makes a value of, and which lists of them are refused.
import ./options { NotInCycle, Options, read_label, read_value }
import ./reading { Reading, are_digits_of, are_in_order }
import ./wheel { Direction }

pub type Kind = number | label

pub type Part {
  pub readonly name: Text,
  pub readonly text: Text,
  pub readonly kind: Kind,
  pub readonly direction: Direction?,
}

// Give a direction when the digits would mislead, as from "999K" to "1.0M".
pub fn Part.number(take name: Text, take text: Text, direction: Direction? = none) -> Part {
  Part { name, text, kind: :number, direction }
}

// A label is never read as a number, whatever digits or dashes it has.
pub fn Part.label(take name: Text, take text: Text) -> Part {
  Part { name, text, kind: :label, direction: none }
}

// What a part is taken to be once its name is gone.
internal fn Part.emptied(self) -> Part {
  Part { name: @name, text: "", kind: @kind, direction: none }
}

internal fn Part.is_paired_with(self, other: Part) -> Bool {
  @name == other.name and @kind == other.kind
}

pub spec fn can_show_all(parts: [Part], options: Options) -> Bool {
  parts.all(part => part.kind is :label or options.can_show(part.text))
}

// Whether the reading spells the part's text, in a way that columns can show.
pub spec fn is_fit_for(reading: Reading, part: Part, options: Options) -> Bool {
  reading.cells.flat_map(cell => cell.symbol.spelling()) == part.text
    and are_in_order(reading.cells)
    and reading.cells.all(cell => options.accepts(cell.symbol))
    and (part.kind is :label or are_digits_of(reading.cells, reading.number))
}

pub spec fn are_fit_for(readings: [Reading], parts: [Part], options: Options) -> Bool {
  readings.size == parts.size
    and every at, part in parts { is_fit_for(readings[at], part, options) }
}

pub fn read_part(part: Part, options: Options) -> Reading fails NotInCycle {
  claim succeeds == (part.kind is :label or options.can_show(part.text))
  claim if succeeds { is_fit_for(result, part, options) }

  match part.kind {
    :number => read_value(part.text, options)
    :label => read_label(part.text, options)
  }
}

// Columns can't pass each other without a jump, so names have to keep their order. `not_in_cycle`
// holds the digit.
pub type Fault = repeated | reordered | not_in_cycle(Text)

pub data BadPart { name: Text, fault: Fault }

BadPart is Shown {
  fn text(self) -> Text {
    match @fault {
      :repeated => "more than one part is named '{@name}'"
      :reordered => "the part '{@name}' has changed its order among the others"
      :not_in_cycle(digit) =>
        "the flap cycle has no digit '{digit}', which the part '{@name}' needs"
    }
  }
}

pub spec fn have_own_names(parts: [Part]) -> Bool {
  every right in 0..parts.size {
    every left in 0..right { parts[left].name != parts[right].name }
  }
}

// Where each name is in the list.
pub fn positions_in(parts: [Part]) -> Map<Text, Size> {
  claim every name, at in result { at < parts.size and parts[at].name == name }
  claim every part in parts { result.has(part.name) }

  var positions = Map<Text, Size>()
  for at, part in parts { positions[part.name] = at }

  positions
}

pub fn read_parts(parts: [Part], options: Options) -> List<Reading> fails BadPart {
  claim succeeds == (have_own_names(parts) and can_show_all(parts, options))
  claim if succeeds { are_fit_for(result, parts, options) }
  claim if succeeds {
    every at, part in parts {
      if read_part(part, options) returns reading { identical(result[at], reading) }
    }
  }

  var names = Set<Text>()
  for at, part in parts {
    invariant have_own_names(parts[..at])
    invariant every name: Text {
      names.has(name) == any done in 0..at { parts[done].name == name }
    }

    if names.has(part.name) { fail BadPart { name: part.name, fault: :repeated } }
    names.add(part.name)
  }

  var readings = List<Reading>()
  for at, part in parts {
    // Each reading so far is its own part's.
    invariant every done in 0..at {
      if read_part(parts[done], options) returns its { identical(readings[done], its) }
    }

    reading = read_part(part, options) catch missing {
      fail BadPart { name: part.name, fault: :not_in_cycle(missing.digit) }
    }

    readings.push(reading)
  }

  readings
}

pub fn joined_text(parts: [Part]) -> Text {
  claim result == parts.flat_map(part => part.text.bytes)

  var text = ""
  for part in parts { text.add(part.text) }
  text
}
