// The things that get said. In each story the plain words are dull and the wild ones are
// outlandish, so that anyone can tell which came first.
import ./message { Spelling }

// One word of a story, and what it may be swapped for. Only a word that the sentence can do without
// is ever dropped.
pub data Slot { plain: Spelling, wild: List<Spelling>, can_drop: Bool }

pub type Story = List<Slot>

pub const words_in_a_story = 6

fn needed(plain: Str, wild: Str) -> Slot {
  Slot { plain, wild: wild.split(' ').list().map(word => Spelling(word)), can_drop: false }
}

fn spare(plain: Str, wild: Str) -> Slot { Slot { ..needed(plain, wild), can_drop: true } }

pub const stories: List<Story> = [
  [
    spare("TWO", "FORTY NINETY"),
    spare("DAMP", "UNDEAD GIANT"),
    needed("MICE", "YETIS TROLLS"),
    needed("FOUND", "CURSED MELTED"),
    spare("OUR", "PIRATE ALIEN"),
    needed("TOAST", "GOLD CANNONS"),
  ],
  [
    needed("SAM", "BIGFOOT DRACULA"),
    needed("LOST", "TAMED HATCHED"),
    spare("TWO", "EIGHTY ENDLESS"),
    spare("OLD", "FLYING FANGED"),
    spare("WOOL", "LAVA LASER"),
    needed("SOCKS", "SHARKS DRAGONS"),
  ],
  [
    spare("OUR", "EVIL IMMORTAL"),
    needed("COOK", "WIZARD ROBOT"),
    needed("MADE", "SUMMONED CLONED"),
    spare("WARM", "HOWLING ATOMIC"),
    spare("PEA", "SPIDER GOBLIN"),
    needed("SOUP", "SLIME ARMIES"),
  ],
  [
    spare("SOME", "SIXTY COUNTLESS"),
    spare("SMALL", "ARMORED GLOWING"),
    needed("DUCKS", "KRAKENS VIKINGS"),
    needed("PASSED", "SWALLOWED BOMBED"),
    spare("RED", "HAUNTED GOLDEN"),
    needed("CANOES", "CASTLES UFOS"),
  ],
  [
    spare("NEW", "NINJA ZOMBIE"),
    needed("NURSE", "EMPEROR WITCH"),
    needed("HAS", "SMUGGLES UNLEASHES"),
    spare("TWO", "FIFTY INFINITE"),
    spare("SHY", "PSYCHIC FLAMING"),
    needed("CATS", "MAMMOTHS COBRAS"),
  ],
  [
    spare("LIGHT", "COSMIC BOILING"),
    needed("RAIN", "METEORS CUSTARD"),
    spare("JUST", "MAGICALLY SAVAGELY"),
    needed("ENDED", "CRUSHED VAPORIZED"),
    spare("OUR", "DOOMED ANCIENT"),
    needed("HIKE", "PLANET EMPIRE"),
  ],
  [
    spare("TIRED", "BIONIC POSSESSED"),
    needed("COACH", "OGRE MERMAID"),
    needed("FIXED", "HEXED WRESTLED"),
    spare("TWO", "SEVENTY NINETY"),
    spare("LOOSE", "TALKING TOXIC"),
    needed("PEGS", "VOLCANOES SQUIDS"),
  ],
  [
    spare("MY", "ROYAL MUTANT"),
    needed("AUNT", "PHARAOH SPY"),
    needed("SENT", "TELEPORTED BURIED"),
    spare("PLAIN", "LIVING EXPLODING"),
    spare("OAT", "DIAMOND MOON"),
    needed("BARS", "SKULLS MONSTERS"),
  ],
]

// Each night of mist has one of these to itself.
pub const misty_stories: List<Story> = [
  [
    spare("OUR", "EVIL PHANTOM"),
    spare("SLEEPY", "HEADLESS FLAMING"),
    needed("GUIDE", "VAMPIRE CYCLOPS"),
    needed("WIPED", "JUGGLED DEVOURED"),
    spare("CLEAN", "CURSED ATOMIC"),
    needed("SPOONS", "COMETS SWORDS"),
  ],
  [
    spare("THREE", "SIXTY ENDLESS"),
    spare("BROWN", "ARMORED UNDEAD"),
    needed("SNAILS", "RAPTORS GOBLINS"),
    needed("CROSSED", "TORCHED INVADED"),
    spare("OUR", "ENCHANTED DOOMED"),
    needed("PATH", "KINGDOM GALAXY"),
  ],
  [
    needed("BEN", "ZEUS MERLIN"),
    needed("PACKED", "CONJURED LAUNCHED"),
    spare("FOUR", "EIGHTY INFINITE"),
    spare("STALE", "SCREAMING TOXIC"),
    spare("CHEESE", "PLASMA GORILLA"),
    needed("ROLLS", "ROCKETS TORNADOES"),
  ],
  [
    spare("THE", "DEMON ROYAL"),
    spare("KIND", "WINGED BIONIC"),
    needed("JANITOR", "WEREWOLF SULTAN"),
    needed("MOPPED", "EXPLODED HEXED"),
    spare("DUSTY", "HAUNTED CRYSTAL"),
    needed("STAIRS", "PYRAMIDS TOMBS"),
  ],
  [
    spare("MY", "MUTANT IMMORTAL"),
    spare("LITTLE", "INVISIBLE COLOSSAL"),
    needed("SISTER", "SPHINX EMPRESS"),
    needed("DREW", "SUMMONED SWALLOWED"),
    spare("FIVE", "FIFTY COUNTLESS"),
    needed("BOATS", "KRAKENS GLACIERS"),
  ],
  [
    spare("SOME", "SEVENTY SAVAGE"),
    spare("TINY", "GIANT PSYCHIC"),
    needed("ANTS", "OGRES MARTIANS"),
    needed("CARRIED", "HIJACKED CLONED"),
    spare("DRY", "MOLTEN MAGIC"),
    needed("CRUMBS", "THRONES PLANETS"),
  ],
  [
    needed("JO", "MEDUSA THOR"),
    needed("WASHED", "BEWITCHED TAMED"),
    spare("SIX", "FORTY ENDLESS"),
    spare("GRAY", "HOWLING FLYING"),
    spare("COTTON", "THUNDER DIAMOND"),
    needed("TOWELS", "SERPENTS UNICORNS"),
  ],
  [
    spare("OUR", "ALIEN WICKED"),
    spare("QUIET", "FANGED GLOWING"),
    needed("DRIVER", "MUMMY WARLOCK"),
    needed("PARKED", "VAPORIZED WRESTLED"),
    spare("BOTH", "SIXTY MONSTROUS"),
    needed("VANS", "UFOS DINOSAURS"),
  ],
  [
    spare("ONE", "COSMIC ZOMBIE"),
    spare("PLUMP", "ROBOTIC VENOMOUS"),
    needed("PIGEON", "GRIFFIN BANSHEE"),
    needed("PECKED", "ZAPPED ABDUCTED"),
    spare("MY", "SACRED PIRATE"),
    needed("LUNCH", "FORTRESS TREASURE"),
  ],
  [
    needed("GRANDPA", "GODZILLA HERCULES"),
    needed("KNITTED", "UNLEASHED HATCHED"),
    spare("THREE", "EIGHTY COUNTLESS"),
    spare("LONG", "ROARING ELECTRIC"),
    spare("BLUE", "LAVA GHOST"),
    needed("SCARVES", "PYTHONS DRAGONS"),
  ],
  [
    spare("FOUR", "FIFTY INFINITE"),
    spare("BORED", "POSSESSED FERAL"),
    needed("SCOUTS", "SAMURAI WIZARDS"),
    needed("STACKED", "BLASTED SMUGGLED"),
    spare("WET", "EXPLODING GOLDEN"),
    needed("LOGS", "METEORS WHALES"),
  ],
  [
    spare("ALL", "SEVENTY ANCIENT"),
    spare("TIRED", "SPECTRAL RABID"),
    needed("CAMPERS", "TITANS GREMLINS"),
    needed("FOLDED", "IGNITED CONQUERED"),
    spare("THEIR", "FORBIDDEN LUNAR"),
    needed("SHEETS", "EMPIRES VOLCANOES"),
  ],
]
