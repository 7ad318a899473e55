import ./anatomy { Anatomy }

pub type Species = dragon

pub data Creature { species: Species, name: Text, kind: Text, anatomy: Anatomy }
