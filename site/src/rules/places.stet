// The ten landings, and what lies on each when the game begins.
import ./treasure { Pile }

pub const steps_in_flight = 100
pub const daylight = 0
pub const hoard = 9

// A landing is known by how many flights down it is.
pub type Depth = Int where daylight <= it <= hoard

pub table name(depth: Depth) -> Str {
  0    => "Daylight"
  1    => "Root Cellar"
  2    => "Bat Gallery"
  3    => "Ossuary"
  4    => "Glowcap Grotto"
  5    => "Weeping Hall"
  6    => "Crystal Vault"
  7    => "Cold Forge"
  8    => "Scorched Gate"
  else => "Hoard"
}

// The heroes filled their arms at the hoard, and dropped a little more at each landing going home.
pub table first_pile(depth: Depth) -> Pile {
  0    => Pile {}
  1    => Pile { copper: 90 }
  2    => Pile { silver: 30, copper: 100 }
  3    => Pile { silver: 120, copper: 40 }
  4    => Pile { silver: 200 }
  5    => Pile { gold: 50, silver: 150 }
  6    => Pile { thrones: 1, gold: 120, silver: 80 }
  7    => Pile { thrones: 1, gold: 220 }
  8    => Pile { thrones: 2, gold: 260 }
  else => Pile { statues: 1, thrones: 36, gold: 16_000 }
}
