// What the builders meant by each carving, and what each later people makes of it. Every entry is a
// clause, so that it can be retold.
import ./carvings { Figure, Theme }
import ./peoples { People }

pub table meaning(figure: Figure) -> Str {
  :scribe  => "the scribe is feeling for rain, since nothing may be written down on hearsay"
  :reed    => "the reed records the nine great floods"
  :mouse   => "the mouse ate the first forty years of records, and so knows more than anyone"
  :moon    => "a ring around the moon means rain in three days"
  :comet   => "the comet foretold nothing at all, and is there as a warning about omens"
  :owl     => "the owl keeps one eye for the past and one for the weather"
  :queen   => "the queen caught the first rain after the long drought in her crown, and passed it round"
  :jar     => "the jar is empty because a full one can't be given anything"
  :frog    => "the frog is the oldest priest, and all the hymns are translations"
  :cloud   => "the cloud is carved life size, as it was first seen"
  :rainbow => "the rainbow is unfinished so that the rain will have to come back"
  :heron   => "the heron stood seven years where the river had been, and the river returned out of shame"
  :key     => "the key has two handles so that nobody opens the seed corn alone"
  :barley  => "the bent ear of barley is the dry year, which six good ones must pay for"
  :scales  => "the scales tip toward the raindrop"
  :snake   => "the snake was real, and kept down the rats, and was called Auntie"
  :crab    => "the crab lends with one claw and saves with the other"
  :magpie  => "the magpie is the only creature ever known to have returned a loan"
  :sleeper => "the sleeper keeps one ear out for the first drops"
  :poppy   => "the poppy's seed can wait a hundred years for a wet spring"
  :cat     => "a cat that washes behind its ear means rain by morning"
  :star    => "the star rises ten days before the rains, and its long ray shows where"
  :moth    => "the moth keeps watch even when it sleeps"
  :dove    => "the dove is there to ask for quiet after dark"
  :ox      => "the ox hauled every stone of the temple, and was never eaten"
  :dancer  => "the dancer shows the last step of the rain dance, which can only be done if it works"
  :tiger   => "the tiger is thirsty, and so has a truce with everyone"
  :drum    => "peas on a drum remind the sky what rain sounds like"
  :vine    => "the knot in the vine is so that the rain won't forget"
  :sun     => "the sun is an honoured guest who never knows when to leave"
  :carp    => "when the water sinks to the carp's eye, everyone goes on half rations"
  :diver   => "the diver sweeps the bottom of the tank each spring, and keeps what she finds"
  :otter   => "the otter is what it looks like to have enough"
  :lotus   => "the lotus's stem is as long as the first well was deep"
  :eel     => "the eel proves that the fields were once wet enough to swim"
  :crane   => "the crane is there to ask people to put the bucket back"
  :ladle   => "the ladle is long enough to reach the back of the queue"
  :cook    => "the cook always counts one more than there are, for the stranger"
  :onion   => "the onion is the calendar, and the wet months are in the middle"
  :hare    => "the hare got away on the day that the kitchen opened, and nobody has eaten hare since"
  :prawn   => "the prawn means nothing, and the apprentice was spoken to about the hat"
  :hen     => "the hen hates rain and raises ducklings anyway, which is called duty"
  :dog     => "the dog belonged to the mason, who wouldn't work unless it was put in"
  :mason   => "the mason signed the temple with the thumb that he gave to it"
  :sandal  => "the founder's sandal broke on this hill, and she took it as a sign to stop"
  :boat    => "the boat is moored to the hill in case the prayers work too well"
  :palm    => "the palm bows to the storm, and is there afterward"
  :swallow => "swallows fly low before rain, so a guest should stay the night"
  :ladder  => "the ladder lacks a rung because the sky must come the last step by itself"
  :child   => "the child saw the cloud a whole day before the priests did"
  :turtle  => "when turtles climb the stairs, it is time to follow them"
  :wind    => "the wind carries the rain, and must be thanked like any porter"
  :thunder => "thunder is only the rain's cart on a bad road"
  :hawk    => "the hawk faces the quarter that the rains come from"
}

pub fn reading(people: People, figure: Figure) -> Text {
  pattern(people, figure.theme).replace("*", "the {figure.name}")
}

table pattern(people: People, theme: Theme) -> Str {
  :priests     | _       => "* is one of the ways of waiting for rain"
  :soldiers    | :bird   => "* is the badge of some regiment of scouts"
  :soldiers    | :beast  => "* was a regiment's mascot, and outranked the cook"
  :soldiers    | :water  => "* shows that this place was once taken by the navy"
  :soldiers    | :sky    => "* gives the signal for an attack"
  :soldiers    | :tool   => "* is part of a kit list, and somebody was fined for losing it"
  :soldiers    | :person => "* is a deserter, put up so that everyone would know the face"
  :soldiers    | :plant  => "* is a decoration for long service"
  :nuns        | :bird   => "* is the soul, got slightly wrong"
  :nuns        | :beast  => "* is one of the appetites, and had better not be looked at"
  :nuns        | :water  => "* is a sinner who has not noticed the water"
  :nuns        | :sky    => "* was worshipped by people who looked up, but not far enough"
  :nuns        | :tool   => "* teaches that work is prayer"
  :nuns        | :person => "* is a saint who was born too early to know it"
  :nuns        | :plant  => "* is a prescription, probably for the bowels"
  :dyers       | :bird   => "* is a trademark, from a firm that did feathers"
  :dyers       | :beast  => "* was a printing block for some enormous cloth"
  :dyers       | :water  => "* marks where the water is soft enough for blue"
  :dyers       | :sky    => "* is the name of a shade that nobody can mix now"
  :dyers       | :tool   => "* is part of the recipe for a lost purple"
  :dyers       | :person => "* is a customer who never paid"
  :dyers       | :plant  => "* gives a good yellow, if you boil it"
  :beekeepers  | :bird   => "* ate bees, and was turned to stone for it"
  :beekeepers  | :beast  => "* has just been stung"
  :beekeepers  | :water  => "* is where the first swarm stopped to drink"
  :beekeepers  | :sky    => "* is what the bees steer by"
  :beekeepers  | :tool   => "* is for some way of getting honey that has been forgotten"
  :beekeepers  | :person => "* forgot to tell the bees of a death"
  :beekeepers  | :plant  => "* was carved so that the bees would have something to look at in winter"
  :herders     | :bird   => "* comes down at night and counts the kids"
  :herders     | :beast  => "* is a goat, by somebody who had only heard about them"
  :herders     | :water  => "* means that there's a spring underneath, if anyone cared to dig"
  :herders     | :sky    => "* fell off the sky, and the giants kept it"
  :herders     | :tool   => "* was a giant's baby's toy"
  :herders     | :person => "* was a herder who slept here once too often"
  :herders     | :plant  => "* is the only green thing that the goats have failed to eat"
  :players     | :bird   => "* is the messenger, who comes on in the last act"
  :players     | :beast  => "* is a costume, and you can see where the second man goes"
  :players     | :water  => "* is from the shipwreck scene"
  :players     | :sky    => "* is scenery, and was let down on a rope"
  :players     | :tool   => "* is the prop that the whole plot turns on"
  :players     | :person => "* was a great tragedian, and is overdoing it"
  :players     | :plant  => "* is what they threw, if they liked you"
  :smugglers   | :bird   => "* is the call to give if you see a customs man"
  :smugglers   | :beast  => "* means that the next village keeps dogs"
  :smugglers   | :water  => "* means that the goods come by river"
  :smugglers   | :sky    => "* tells which night to move"
  :smugglers   | :tool   => "* marks where something is hidden, though not under it, as that's been tried"
  :smugglers   | :person => "* talked"
  :smugglers   | :plant  => "* is what to say that you're carrying"
  :pilgrims    | :bird   => "* brought the Seed, and has never been hungry since"
  :pilgrims    | :beast  => "* was the first to sleep in the Tree's shade"
  :pilgrims    | :water  => "* lives where the deepest root drinks"
  :pilgrims    | :sky    => "* is a fruit from the Tree's top branch"
  :pilgrims    | :tool   => "* was laid down by someone who saw the Tree, and needed it no more"
  :pilgrims    | :person => "* foretold the Tree, and was laughed at"
  :pilgrims    | :plant  => "* is an early attempt at a fig"
  :antiquaries | :bird   => "* is a solar emblem, of the Second Period"
  :antiquaries | :beast  => "* is the totem of a conquered clan"
  :antiquaries | :water  => "* proves that the builders came by sea"
  :antiquaries | :sky    => "* dates the building precisely, once it's known how"
  :antiquaries | :tool   => "* had a ritual purpose"
  :antiquaries | :person => "* is a king, and any other appearance is conventional"
  :antiquaries | :plant  => "* has to do with fertility, as most things do"
  :wayfarers   | :bird   => "* is lucky, if you pass it on the left"
  :wayfarers   | :beast  => "* is an old inn sign"
  :wayfarers   | :water  => "* means that there's a ford ahead"
  :wayfarers   | :sky    => "* points the way to somewhere"
  :wayfarers   | :tool   => "* shows what used to be sold here"
  :wayfarers   | :person => "* is somebody who died on the road"
  :wayfarers   | :plant  => "* shows what's safe to eat, or else what isn't"
}

test "every reading names its carving" {
  figure = each(Figure.all)
  expect meaning(figure).contains(figure.name)
  expect People.all.all(people => reading(people, figure).contains("the {figure.name}"))
}
