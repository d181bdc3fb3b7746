// The parts that a caller makes a value of, and which lists of them are refused.
import ./options { NotInCycle, Options, read_label, read_value }
import ./reading { Reading }
import ./wheel { Direction }

pub type Kind = number | label

pub type Part {
  pub readonly name: Text,
  pub readonly text: Text,
  pub readonly kind: Kind,
  pub readonly direction: Direction?,
}

// Give a direction when the digits would mislead, as from "999K" to "1.0M".
pub fn Part.number(take name: Text, take text: Text, direction: Direction? = none) -> Part {
  Part { name, text, kind: :number, direction }
}

// A label is never read as a number, whatever digits or dashes it has.
pub fn Part.label(take name: Text, take text: Text) -> Part {
  Part { name, text, kind: :label, direction: none }
}

// What a part is taken to be once its name is gone.
internal fn Part.emptied(self) -> Part {
  Part { name: @name, text: "", kind: @kind, direction: none }
}

pub spec fn can_show_all(parts: [Part], options: Options) -> Bool {
  parts.all(part => part.kind is :label or options.can_show(part.text))
}

pub fn read_part(part: Part, options: Options) -> Reading fails NotInCycle {
  match part.kind {
    :number => read_value(part.text, options)
    :label => read_label(part.text, options)
  }
}

// Columns can't pass each other without a jump, so names have to keep their order. `not_in_cycle`
// holds the digit.
pub type Fault = repeated | reordered | not_in_cycle(Text)

pub data BadPart { name: Text, fault: Fault }

BadPart is Shown {
  fn text(self) -> Text {
    match @fault {
      :repeated => "more than one part is named '{@name}'"
      :reordered => "the part '{@name}' has changed its order among the others"
      :not_in_cycle(digit) =>
        "the flap cycle has no digit '{digit}', which the part '{@name}' needs"
    }
  }
}

pub spec fn have_own_names(parts: [Part]) -> Bool {
  every right in 0..parts.size {
    every left in 0..right { parts[left].name != parts[right].name }
  }
}

// Where each name is in the list.
pub fn positions_in(parts: [Part]) -> Map<Text, Size> {
  var positions = Map<Text, Size>()
  for at, part in parts { positions[part.name] = at }
  positions
}

pub fn read_parts(parts: [Part], options: Options) -> List<Reading> fails BadPart {
  claim succeeds == (have_own_names(parts) and can_show_all(parts, options))

  var names = Set<Text>()
  for part in parts {
    if names.has(part.name) { fail BadPart { name: part.name, fault: :repeated } }
    names.add(part.name)
  }

  var readings = List<Reading>()
  for part in parts {
    reading = read_part(part, options) catch missing {
      fail BadPart { name: part.name, fault: :not_in_cycle(missing.digit) }
    }

    readings.push(reading)
  }

  readings
}

pub fn joined_text(parts: [Part]) -> Text {
  var text = ""
  for part in parts { text.add(part.text) }
  text
}
