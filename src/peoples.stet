// Who may come to the temple, what they want of its rooms, and what they leave behind.
import ./plan { Room }
import ./ruin { Ruin }

// `stay` is in centuries. Wayfarers only pass through, in the years when nobody lives here.
// A verb always follows `speaker`.
pub table People | title: Str       | stay: Int | can_write: Bool | speaker: Str {
  priests        | "Rain Priests"   | 2         | true            | "a novice with a broom"
  soldiers       | "soldiers"       | 1         | true            | "a sergeant on a long watch"
  nuns           | "Grey Nuns"      | 2         | true            | "the sister who keeps the keys"
  dyers          | "dyers"          | 1         | false           | "a dyer, blue to the elbows,"
  beekeepers     | "beekeepers"     | 1         | false           | "an old man in a veil"
  herders        | "goatherds"      | 2         | false           | "a girl with a kid under each arm"
  players        | "players"        | 1         | true            | "an actor in half a costume"
  smugglers      | "smugglers"      | 1         | false           | "a woman who gives no name"
  pilgrims       | "Green Pilgrims" | 1         | false           | "a pilgrim with leaves in his hair"
  antiquaries    | "antiquaries"    | 1         | true            | "a professor with a measuring tape"
  wayfarers      | "wayfarers"      | 0         | false           | "a pedlar resting her feet"
}

// Wayfarers are no people, but whoever passes through.
pub const ten_peoples: List<People> = People.all.filter(people => people != :wayfarers)

expect ten_peoples.size == 10 and not ten_peoples.has(:wayfarers)

pub table Need | title: Str {
  roof         | "a whole roof"
  cover        | "some shelter"
  light        | "daylight"
  tree         | "a living trunk"
}

pub fn Need.is_met(self, temple: Ruin, room: Room) -> Bool {
  match self {
    :roof => temple.shelter(room) == :roofed
    :cover => temple.shelter(room) != :open
    :light => temple.shelter(room) != :roofed
    :tree => temple.growth(room) is :trunk(_)
  }
}

// What a use leaves on a room. Rain takes it once the roof is gone, unless it `lasts`.
pub table Trace | lasts: Bool | title: Str {
  soot          | false       | "soot overhead"
  wax           | false       | "wax in the cracks"
  stain         | false       | "a stain on the floor"
  holes         | true        | "a row of peg holes"
  tallies       | true        | "scratched tallies"
  hollow        | true        | "a hollow worn in the floor"
}

// Each people's first use is their chief one. They put each as close to `near` as they can.
pub table Use | people: People | need: Need | near: Room | trace: Trace | title: Str {
  shrine      | :priests       | :roof      | :sanctum   | :wax         | "rain shrine"
  archive     | :priests       | :roof      | :library   | :holes       | "library"
  strongroom  | :priests       | :roof      | :treasury  | :tallies     | "treasury"
  cells       | :priests       | :cover     | :dormitory | :soot        | "dormitory"
  dance_hall  | :priests       | :cover     | :hall      | :hollow      | "dancing hall"
  tank        | :priests       | :cover     | :cistern   | :stain       | "cistern"
  cookhouse   | :priests       | :cover     | :kitchen   | :soot        | "kitchen"
  porch       | :priests       | :cover     | :gate      | :hollow      | "gatehouse"
  cloud_post  | :priests       | :cover     | :tower     | :tallies     | "cloud-watch"
  guardroom   | :soldiers      | :roof      | :gate      | :holes       | "guardroom"
  prison      | :soldiers      | :roof      | :treasury  | :tallies     | "prison"
  beacon      | :soldiers      | :light     | :tower     | :soot        | "beacon"
  chapel      | :nuns          | :roof      | :library   | :wax         | "chapel"
  infirmary   | :nuns          | :roof      | :hall      | :holes       | "infirmary"
  garden      | :nuns          | :light     | :kitchen   | :hollow      | "herb garden"
  vats        | :dyers         | :cover     | :cistern   | :stain       | "dye house"
  drying      | :dyers         | :light     | :tower     | :holes       | "drying yard"
  counting    | :dyers         | :roof      | :sanctum   | :tallies     | "counting house"
  hives       | :beekeepers    | :light     | :treasury  | :holes       | "bee yard"
  honey       | :beekeepers    | :roof      | :dormitory | :wax         | "honey store"
  brewery     | :beekeepers    | :cover     | :sanctum   | :stain       | "mead house"
  fold        | :herders       | :light     | :hall      | :hollow      | "goat fold"
  dairy       | :herders       | :roof      | :sanctum   | :stain       | "cheese store"
  hut         | :herders       | :cover     | :library   | :soot        | "winter hut"
  stage       | :players       | :light     | :hall      | :hollow      | "theatre"
  wardrobe    | :players       | :roof      | :treasury  | :holes       | "wardrobe"
  tavern      | :players       | :cover     | :gate      | :tallies     | "tavern"
  cache       | :smugglers     | :roof      | :sanctum   | :tallies     | "salt store"
  still       | :smugglers     | :cover     | :cistern   | :soot        | "distillery"
  stable      | :smugglers     | :light     | :dormitory | :holes       | "mule pen"
  grove       | :pilgrims      | :tree      | :kitchen   | :hollow      | "tree shrine"
  dreaming    | :pilgrims      | :tree      | :treasury  | :wax         | "dreaming place"
  hostel      | :pilgrims      | :cover     | :gate      | :soot        | "hostel"
  trench      | :antiquaries   | :light     | :hall      | :hollow      | "excavation"
  museum      | :antiquaries   | :cover     | :kitchen   | :holes       | "museum"
  office      | :antiquaries   | :roof      | :gate      | :stain       | "drawing office"
}

pub fn People.wants(self) -> List<Use> { Use.all.filter(use => use.people == self) }

// The use of their chief room, which they can't stay without. Wayfarers have none.
pub fn People.chief_use(self) -> Use? { Use.all.first_where(use => use.people == self) }

pub fn Use.is_chief(self) -> Bool { @people.chief_use() == self }

// How strongly the ruin, as it is, draws a people.
pub fn People.appeal(self, temple: Ruin) -> Int {
  roof = Room.all.map(room => Int(temple.shelter(room)))
  match self {
    :soldiers => 2 * roof[Int(Room.tower)] + 2 * roof[Int(Room.gate)]
    :nuns => 2 * roof[Int(Room.sanctum)] + 2 * roof[Int(Room.library)]
    :dyers => if temple.growth(:cistern) == :bare { 7 } else { 1 }
    :beekeepers => 2 * roof.count(slabs => slabs == 1)
    :herders => 3 * roof.count(slabs => slabs == 0) + 2
    :players => 9 - 4 * roof[Int(Room.hall)]
    :smugglers => temple.stones.count(stone => stone.place is :fallen(_)) / 2
    :pilgrims => 2 * temple.fig.count(growth => growth is :trunk(_))
    :priests | :antiquaries | :wayfarers => 0
  }
}
