// The strip of land that the banyan walks along. Places are in centimeters east of the seedling.

pub const edge = 5800

pub type Place = Int where -edge <= it <= edge

pub type Ground = soil | pond | path | tea_stall | well | shrine

// A stretch that isn't soil, from its western end to its eastern one.
pub data Obstacle { ground: Ground, west: Int, east: Int }

pub const tea_stall = Obstacle { ground: :tea_stall, west: 900, east: 1400 }
pub const well = Obstacle { ground: :well, west: -2250, east: -1950 }
pub const shrine = Obstacle { ground: :shrine, west: 4500, east: 5000 }

// The two ponds in the far west have an island between them, which is the only way across.
pub const obstacles: List<Obstacle> = [
  Obstacle { ground: :path, west: -5150, east: -4850 },
  Obstacle { ground: :pond, west: -4300, east: -3700 },
  Obstacle { ground: :pond, west: -3520, east: -2900 },
  well,
  Obstacle { ground: :path, west: -1750, east: -1570 },
  Obstacle { ground: :pond, west: -1100, east: -520 },
  Obstacle { ground: :path, west: 480, east: 700 },
  tea_stall,
  Obstacle { ground: :pond, west: 2150, east: 2790 },
  Obstacle { ground: :path, west: 3400, east: 3800 },
  shrine,
]

pub fn Obstacle.middle(self) -> Int { (@west + @east) / 2 }

pub fn Obstacle.distance_to(self, x: Int) -> Int { max(0, max(@west - x, x - @east)) }

pub fn ground_at(x: Int) -> Ground {
  claim (result == :soil)
    == (every obstacle in obstacles { x < obstacle.west or x > obstacle.east })

  obstacles.first_where(obstacle => obstacle.west <= x <= obstacle.east)?.ground else :soil
}

// The height in centimeters at which a hanging root meets whatever is below it.
pub table surface_height(ground: Ground) -> Int {
  :soil or :pond or :path => 0
  :well                   => 90
  :tea_stall              => 290
  :shrine                 => 250
}

// The soil is damp for three meters around a pond.
pub fn is_damp(x: Int) -> Bool {
  obstacles.any(obstacle => obstacle.ground == :pond and obstacle.distance_to(x) <= 300)
}
