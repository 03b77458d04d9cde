// The small thing that each people brings to the temple.
import ./peoples { People }

pub table Keepsake | owners: People {
  gong             | :priests
  helmet           | :soldiers
  thimble          | :nuns
  pestle           | :dyers
  smoker           | :beekeepers
  whistle          | :herders
  mask             | :players
  lantern          | :smugglers
  flask            | :pilgrims
}

pub fn brought_by(people: People) -> Keepsake? {
  Keepsake.all.first_where(keepsake => keepsake.owners == people)
}
