// A change to a crew that's made later, by a plan or by a tab that has just woken, must leave alone
// whatever the player didn't touch.
import json { Json }
import ../rules/places { Depth }
import ./crew { Cargo, Crew, Load }

pub data Stretch { top: Depth, bottom: Depth } where top < bottom

// A setting that's none is left as it is.
pub data Settings { stretch: Stretch? = none, load: Load? = none, cargo: Cargo? = none }

pub Stretch is Json
pub Settings is Json

pub fn stretch_of(crew: Crew) -> Stretch { Stretch { top: crew.top, bottom: crew.bottom } }

// Returns the settings that were touched to turn `from` into `to`.
pub fn Settings.between(from: Crew, to: Crew) -> Settings {
  Settings {
    stretch: if stretch_of(to) == stretch_of(from) { none } else { stretch_of(to) },
    load: if to.load == from.load { none } else { to.load },
    cargo: if to.cargo == from.cargo { none } else { to.cargo },
  }
}

pub fn Settings.applied_to(self, crew: Crew) -> Crew {
  stretch = @stretch else stretch_of(crew)
  Crew {
    team: crew.team,
    top: stretch.top,
    bottom: stretch.bottom,
    load: @load else crew.load,
    cargo: @cargo else crew.cargo,
  }
}

// Where both have a setting, the later one wins.
pub fn Settings.followed_by(self, later: Settings) -> Settings {
  Settings {
    stretch: later.stretch else @stretch,
    load: later.load else @load,
    cargo: later.cargo else @cargo,
  }
}
