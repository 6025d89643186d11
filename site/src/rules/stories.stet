// The things that get said. In each story the plain words are dull and the wild ones are
// outlandish, so that anyone can tell which came first.
import ./message { Spelling }

// One word of a story, and what it may be swapped for. Only a word that the sentence can do without
// is ever dropped.
pub data Slot { plain: Spelling, wild: List<Spelling>, can_drop: Bool }

pub type Story = List<Slot>

fn needed(plain: Str, wild: Str) -> Slot {
  Slot { plain, wild: wild.split(' ').list().map(word => Spelling(word)), can_drop: false }
}

fn spare(plain: Str, wild: Str) -> Slot { Slot { ..needed(plain, wild), can_drop: true } }

pub const stories: List<Story> = [
  [
    spare("TWO", "FORTY NINETY"),
    spare("DAMP", "UNDEAD GIANT"),
    needed("MICE", "YETIS TROLLS"),
    needed("FOUND", "CURSED MELTED"),
    spare("OUR", "PIRATE ALIEN"),
    needed("TOAST", "GOLD CANNONS"),
  ],
  [
    needed("SAM", "BIGFOOT DRACULA"),
    needed("LOST", "TAMED HATCHED"),
    spare("TWO", "EIGHTY ENDLESS"),
    spare("OLD", "FLYING FANGED"),
    spare("WOOL", "LAVA LASER"),
    needed("SOCKS", "SHARKS DRAGONS"),
  ],
  [
    spare("OUR", "EVIL IMMORTAL"),
    needed("COOK", "WIZARD ROBOT"),
    needed("MADE", "SUMMONED CLONED"),
    spare("WARM", "HOWLING ATOMIC"),
    spare("PEA", "SPIDER GOBLIN"),
    needed("SOUP", "SLIME ARMIES"),
  ],
  [
    spare("SOME", "SIXTY COUNTLESS"),
    spare("SMALL", "ARMORED GLOWING"),
    needed("DUCKS", "KRAKENS VIKINGS"),
    needed("PASSED", "SWALLOWED BOMBED"),
    spare("RED", "HAUNTED GOLDEN"),
    needed("CANOES", "CASTLES UFOS"),
  ],
  [
    spare("NEW", "NINJA ZOMBIE"),
    needed("NURSE", "EMPEROR WITCH"),
    needed("HAS", "SMUGGLES UNLEASHES"),
    spare("TWO", "FIFTY INFINITE"),
    spare("SHY", "PSYCHIC FLAMING"),
    needed("CATS", "MAMMOTHS COBRAS"),
  ],
  [
    spare("LIGHT", "COSMIC BOILING"),
    needed("RAIN", "METEORS CUSTARD"),
    spare("JUST", "MAGICALLY SAVAGELY"),
    needed("ENDED", "CRUSHED VAPORIZED"),
    spare("OUR", "DOOMED ANCIENT"),
    needed("HIKE", "PLANET EMPIRE"),
  ],
  [
    spare("TIRED", "BIONIC POSSESSED"),
    needed("COACH", "OGRE MERMAID"),
    needed("FIXED", "HEXED WRESTLED"),
    spare("TWO", "SEVENTY NINETY"),
    spare("LOOSE", "TALKING TOXIC"),
    needed("PEGS", "VOLCANOES SQUIDS"),
  ],
  [
    spare("MY", "ROYAL MUTANT"),
    needed("AUNT", "PHARAOH SPY"),
    needed("SENT", "TELEPORTED BURIED"),
    spare("PLAIN", "LIVING EXPLODING"),
    spare("OAT", "DIAMOND MOON"),
    needed("BARS", "SKULLS MONSTERS"),
  ],
]
