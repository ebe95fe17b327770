// Names that differ in a way that a reader can't see, as pasted ones often do.
import unicode
import ./databank { Name }

pub data Lookalikes { name: Name, other: Name }

// Finds one of `names` that looks just like a different one of `others`.
pub fn find(names: [Name], others: [Name]) -> Lookalikes? {
  claim match result {
    some(Lookalikes { name, other }) =>
      names.has(name) and others.has(other) and look_alike(name, other)
    none => every name in names {
      every other in others { not look_alike(name, other) }
    }
  }

  by_appearance = others.group_by(other => appearance(other))
  for name in names {
    alike = by_appearance.get(appearance(name)) else continue
    if alike.first_where(spelling => spelling != name) is some(other) {
      return Lookalikes { name, other }
    }
  }

  none
}

// The name with a code for each character beyond ASCII, so that a message can show the difference.
pub fn spelled_out(name: Name) -> Text {
  var spelled = ""
  for c in name.chars {
    spelled.add(if Int(c) < 128 { "{c}" } else { "\\u\{{Int(c).hex(1)}\}" })
  }

  spelled
}

// It has no invisible character, one plain space between words, and one form of each accent.
fn appearance(name: Name) -> Text {
  var visible = ""
  for c in name.chars {
    if not unicode.is_default_ignorable(c) { visible.push_char(c) }
  }

  unicode.nfc(unicode.words(visible).join(" "))
}

// The rest of this file is only for the proofs.

pub spec fn look_alike(name: Name, other: Name) -> Bool {
  name != other and appearance(name) == appearance(other)
}
