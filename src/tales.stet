// The things that people can tell each other, or cut into a stone.
import ./carvings { Figure }
import ./keepsakes { Keepsake }
import ./peoples { People, Use }
import ./plan { Room }

pub type Blame = roots | earthquake | dead_trunk

pub type Gist =
  | meaning(Figure)  // what the builders meant by a carving
  | reading(Figure)  // what the tale's source made of it
  | carried(Figure)  // that the tale's source moved it
  | used(Room, Use)
  | roof_fell(Room, Blame)
  | first_trunk(Room)
  | keepsake(Keepsake)  // its name and use, and that the tale's source owned it

// An inscription says "here", so it misleads those who find its stone in another room.
pub fn Gist.as_read_in(self, room: Room) -> Gist {
  match self {
    :used(_, use) => :used(room, use)
    :roof_fell(_, blame) => :roof_fell(room, blame)
    :first_trunk(_) => :first_trunk(room)
    :meaning(_) | :reading(_) | :carried(_) | :keepsake(_) => self
  }
}

pub fn Gist.room(self) -> Room? {
  match self {
    :used(room, _) | :roof_fell(room, _) | :first_trunk(room) => room
    :meaning(_) | :reading(_) | :carried(_) | :keepsake(_) => none
  }
}

pub fn Gist.figure(self) -> Figure? {
  match self {
    :meaning(figure) | :reading(figure) | :carried(figure) => figure
    :used(_, _) | :roof_fell(_, _) | :first_trunk(_) | :keepsake(_) => none
  }
}

pub data Inscription { by: People, year: Int, gists: List<Gist> }

// `retellings` counts the centuries that a tale has gone by mouth since it was begun, or last read.
pub data Tale {
  gist: Gist,
  source: People,
  retellings: Int = 0,
  read_from: Figure? = none,
  was_once_read: Bool = false,  // by somebody who then passed it on
}

// An inscription names no witness, so such a tale's source wrote it, and may never have seen it.
pub fn Tale.is_from_writing(self) -> Bool { @read_from is not none or @was_once_read }

// A legend has lost its names, and grown in the telling.
pub fn Tale.is_legend(self) -> Bool { @retellings >= 4 }
