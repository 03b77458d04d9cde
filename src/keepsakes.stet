// The small thing that each people brings to the temple.
import ./peoples { People }

pub table Keepsake | owners: People | look: Look    | decay: Str {
  gong             | :priests       | :bronze_dish  | "verdigris"
  helmet           | :soldiers      | :iron_bowl    | "rust"
  thimble          | :nuns          | :silver_cup   | "tarnish"
  pestle           | :dyers         | :granite_club | "lichen"
  smoker           | :beekeepers    | :clay_pot     | "moss"
  whistle          | :herders       | :bone_tube    | "mildew"
  mask             | :players       | :wooden_face  | "mould"
  lantern          | :smugglers     | :tin_box      | "rust"
  flask            | :pilgrims      | :glass_bulb   | "bloom"
}

// The sight of one keepsake is never taken for the sight of another.
claim every a: Keepsake {
  every b: Keepsake { (a.look == b.look) == (a == b) }
}

// All that can be told of a keepsake by eye.
pub table Look | shape: Shape | title: Str {
  bronze_dish  | :flat        | "bronze dish"
  iron_bowl    | :hollow      | "iron bowl"
  silver_cup   | :hollow      | "silver cup"
  granite_club | :long        | "granite club"
  clay_pot     | :hollow      | "clay pot"
  bone_tube    | :long        | "bone tube"
  wooden_face  | :flat        | "wooden face"
  tin_box      | :hollow      | "tin box"
  glass_bulb   | :hollow      | "glass bulb"
}

pub type Shape = hollow | flat | long

pub fn brought_by(people: People) -> Keepsake? {
  claim every keepsake: Keepsake { (result == keepsake) == (keepsake.owners == people) }

  Keepsake.all.first_where(keepsake => keepsake.owners == people)
}

pub table picture(keepsake: Keepsake) -> Str {
  :gong    => "a dish of bronze, dimpled all over like a pond in a shower"
  :helmet  => "a bowl of iron, with three owners' names scratched inside"
  :thimble => "a tiny cup of silver, from which an ornament has been filed off"
  :pestle  => "a club of granite, blue at the thick end"
  :smoker  => "a pot of clay, with a long snout and a black throat"
  :whistle => "a tube of bone, with the marks of milk teeth at one end"
  :mask    => "a face of limewood, which smiles or grieves as you tilt it"
  :lantern => "a box of tin, with a shutter that slides without a sound"
  :flask   => "a bulb of green glass, blown in the shape of a fig"
}

// Finishes a sentence that begins "It was for".
pub table purpose(keepsake: Keepsake) -> Str {
  :gong    => "calling everyone outdoors at the first drop of rain"
  :helmet  => "keeping arrows off the sentry's head"
  :thimble => "pushing a needle through sackcloth"
  :pestle  => "grinding indigo"
  :smoker  => "making the bees drowsy before the honey is taken"
  :whistle => "calling the goats down at dusk"
  :mask    => "playing the ghost, so that the dead king can come on again"
  :lantern => "showing the boats where to land on a moonless night"
  :flask   => "carrying water from home to pour on the Tree"
}

// What a legend makes of that purpose.
pub table marvel(keepsake: Keepsake) -> Str {
  :gong    => "one stroke of it brought rain out of a clear sky"
  :helmet  => "arrows turned back at the sight of it, and went home"
  :thimble => "it sewed by itself all night, and once mended a broken heart"
  :pestle  => "it ground up a piece of the sky, and that is where blue comes from"
  :smoker  => "one puff of it put the whole valley to sleep for a year"
  :whistle => "the hills came down to be milked when it was blown"
  :mask    => "whoever wore it could speak with the voices of the dead"
  :lantern => "it shed darkness, enough to hide forty mules at noon"
  :flask   => "a river was poured out of it, and it was still half full"
}
