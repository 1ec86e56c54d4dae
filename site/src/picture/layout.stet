// Where things are in the cutaway. From left to right, a level has the hoist's shaft, a room and
// the stair tower.
import ../rules/places { Depth, hoard }
import ../rules/porter { Porter }

pub const width = 800
pub const ground = 270
pub const level_height = 220
pub const height = ground + hoard * level_height + 70

// The sky, the rock and the shadow run on past both sides of the picture, so that they lie behind
// the plaques and fill a wide window. The `.cutaway` style clips what's left over.
const overhang = 900
pub const land_left = -overhang
pub const land_width = width + 2 * overhang

pub const shaft_middle = 84
pub const winch_x = 190
pub const pile_x = 305
pub const camp_x = 420
pub const larder_x = 486
pub const stair_left = 600
pub const stair_run = 150

const queue_length = 150

pub data Spot { x: Int, y: Int, faces_left: Bool = false }

pub fn floor_y(depth: Depth) -> Int { ground + depth * level_height }

// Returns where each porter is. Those who are standing line up beside the stairs.
pub fn porter_spots(porters: [Porter]) -> List<Spot> {
  var standing = [0; hoard + 1], placed = [0; hoard + 1]
  for porter in porters {
    if not porter.is_walking() { standing[porter.at] += 1 }
  }

  var spots = List<Spot>()
  for porter in porters {
    if porter.is_walking() {
      spots.push(spot_on_flight(porter))
      continue
    }

    gap = min(20, queue_length / standing[porter.at])
    spots.push(Spot { x: stair_left - 12 - gap * placed[porter.at], y: floor_y(porter.at) })
    placed[porter.at] += 1
  }

  spots
}

// Going up or down, a flight runs out to the right and turns back halfway.
fn spot_on_flight(porter: Porter) -> Spot {
  ticks = max(porter.ticks, 1)
  done = ticks - porter.ticks_left
  Spot {
    x: stair_left + 2 * stair_run * min(done, porter.ticks_left) / ticks,
    y: floor_y(porter.at) + (porter.to - porter.at) * level_height * done / ticks,
    faces_left: done > porter.ticks_left,
  }
}

// Returns a number below `limit` that looks random, and is always the same for one seed.
pub fn scatter(seed: Int, limit: Int) -> Int {
  (seed * seed * 7919 + seed * 104_729 + 31) % 1009 % limit
}

test "a porter is drawn on her own flight, facing the way that she walks" {
  down = Porter { at: 1, to: 2, ticks: 20, ticks_left: 15 }
  up = Porter { at: 2, to: 1, ticks: 20, ticks_left: 5 }
  waiting = Porter { at: 3, to: 3 }
  expect porter_spots([waiting, down, up, waiting]) == [
    Spot { x: 588, y: 930 },
    Spot { x: 675, y: 545 },
    Spot { x: 675, y: 545, faces_left: true },
    Spot { x: 568, y: 930 },
  ]
}
