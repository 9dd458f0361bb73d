// What a reveler looks like. Each case's name is also the word for it.

pub type Height = tall | short
pub type Hat = crowned | horned | plumed
pub type Mask = red | blue | green | gold
pub type Role = drummer | juggler | piper

pub data Costume { height: Height, hat: Hat, mask: Mask, role: Role }

pub const costume_count = Height.all.size * Hat.all.size * Mask.all.size * Role.all.size

// One thing that can be said about a costume.
pub type Trait = height(Height) | hat(Hat) | mask(Mask) | role(Role)

pub const traits: List<Trait> = Height.all.map(height => Trait.height(height))
  + Hat.all.map(hat => Trait.hat(hat))
  + Mask.all.map(mask => Trait.mask(mask))
  + Role.all.map(role => Trait.role(role))

pub fn Trait.spelling(self) -> Str {
  match self {
    :height(height) => height.name
    :hat(hat) => hat.name
    :mask(mask) => mask.name
    :role(role) => role.name
  }
}

pub fn Costume.has(self, wanted: Trait) -> Bool {
  match wanted {
    :height(height) => @height == height
    :hat(hat) => @hat == hat
    :mask(mask) => @mask == mask
    :role(role) => @role == role
  }
}

pub fn Costume.put_on(edit self, worn: Trait) {
  match worn {
    :height(height) => @height = height
    :hat(hat) => @hat = hat
    :mask(mask) => @mask = mask
    :role(role) => @role = role
  }
}
