import ./costume { Costume }
import ./crowd { Reveler }
import ./words

// Builds a crowd from rows such as "red piper, , gold". Anything that isn't said is as in a short,
// plumed, blue juggler.
pub fn crowd_of(rows: [Str]) -> List<Reveler> {
  var everyone = List<Reveler>()
  for row, line in rows {
    for column, looks in line.split(',').list() {
      everyone.push(Reveler { row, column, costume: costume_of(looks) })
    }
  }

  everyone
}

pub fn costume_of(looks: Str) -> Costume {
  var dressed = Costume { height: :short, hat: :plumed, mask: :blue, role: :juggler }
  for word in words.hear(looks) {
    match word {
      :trait(:height(height)) => dressed.height = height
      :trait(:hat(hat)) => dressed.hat = hat
      :trait(:mask(mask)) => dressed.mask = mask
      :trait(:role(role)) => dressed.role = role
      :link(_) | :also => panic("a costume has only traits")
    }
  }

  dressed
}
