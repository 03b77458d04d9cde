// How the fig grows. Nothing here is left to chance, so it all follows from where the seed fell.
import ./carvings { Figure }
import ./chronicle { Site }
import ./plan { Direction, Part, Room, Seat }

// The joint that the roots are working at in each room that they've reached.
pub type Fig { joints: Map<Room, Part> }

// Roots work around a room in this order.
table next_joint(part: Part) -> Part {
  :crown         => :west_slab
  :west_slab     => :west_pillar
  :west_pillar   => :east_slab
  :east_slab     => :east_pillar
  :east_pillar   => :middle_pillar
  :middle_pillar => :crown
}

// The ways that a runner can leave each joint, easiest first.
table headings(part: Part) -> [Direction; 3] {
  :crown         => [:south, :east, :north]
  :west_slab     => [:north, :west, :east]
  :east_slab     => [:east, :north, :west]
  :west_pillar   => [:west, :south, :north]
  :middle_pillar => [:north, :south, :west]
  :east_pillar   => [:south, :east, :west]
}

pub fn sow(edit site: Site, seed: Figure) -> Fig {
  claim site.continues(old site)

  site.record(:sown(seed))
  site.grow(seed.home().room, :rootlets)
  Fig { joints: Map.of_pairs([(seed.home().room, seed.home().part)]) }
}

pub fn Fig.joint(self, room: Room) -> Seat? { Seat { room, part: try @joints.get(room) } }

// A century's growth, which takes up to 30 years of the site's time.
pub fn Fig.grow(edit self, edit site: Site) {
  claim site.continues(old site)

  for room, part in copy @joints {
    site.wait_until(site.year + 3)
    joint = Seat { room, part }
    match site.ruin.growth(room) {
      :bare => panic("roots never leave a room that they've reached")
      :stump => site.grow(room, :rootlets)
      :rootlets => site.grow(room, :roots)
      :roots => {
        @pry(edit site, joint)
        rise_to_light(edit site, room)
      }
      // A trunk has less need of the joints, and opens one only in every third century.
      :trunk(_) => if (site.year / 100 + Int(room)) % 3 == 0 { @pry(edit site, joint) }
    }
  }

  @send_runner(edit site)
}

fn Fig.pry(edit self, edit site: Site, joint: Seat) {
  if site.ruin.occupant(joint) is some(figure) and not site.ruin.is_gripped(joint) {
    site.move(figure, :fallen(joint.room), :pried)
  }

  @joints[joint.room] = next_joint(joint.part)
}

// Where the roof has opened, the roots raise a trunk, which grows around any slab that's left.
fn rise_to_light(edit site: Site, room: Room) {
  if site.ruin.shelter(room) == :roofed { return }

  slab =
    [Part.west_slab, Part.east_slab].first_where(part => site.ruin.is_filled(Seat { room, part }))
  site.grow(room, :trunk(slab))
  site.record(:trunk_rose(room))
}

// The tree reaches one new room in a century at most, from the newest roots that have a way out.
fn Fig.send_runner(edit self, edit site: Site) {
  claim site.continues(old site)

  for from in @joints.keys().reversed() {
    if site.ruin.growth(from) is not (:roots | :trunk(_)) { continue }

    part = @joints[from]
    ways = headings(part).filter_map(direction => from.toward(direction))
    to = ways.first_where(room => site.ruin.growth(room) == :bare) else continue
    site.grow(to, :rootlets)
    site.record(:spread(from, to))
    @joints[to] = next_joint(part)
    return
  }
}

test "the first stone to go is the one where the seed fell" {
  seed = each(Figure.all)
  var site = Site.new()
  var tree = sow(edit site, seed)
  tree.grow(edit site)
  expect site.ruin.stones.all(stone => stone.place is :built(_))

  tree.grow(edit site)
  first = site.events.first_where(event => event.what is :moved(_)) else panic("nothing fell")
  expect first.what is :moved(move) and move.figure == seed and move.cause == :pried
}

test "a trunk rises through the gap, and grips the other slab" {
  var site = Site.new()
  var tree = sow(edit site, :moon)
  for _ in 0..2 { tree.grow(edit site) }
  expect site.ruin.growth(:library) == :trunk(:east_slab)
  expect site.ruin.growth(:sanctum) == :roots
}
