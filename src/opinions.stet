// What each people supposes, when it has only its eyes to go on.
import ./carvings { Theme }
import ./keepsakes { Shape }
import ./peoples { People, Trace }

pub table of_temple(people: People) -> Str {
  :priests     => "This is the Temple of the Returning Rain. We built it so that the rain would have an address."
  :soldiers    => "It's a fort, and a bad one. Doors on every side, and not an arrow slit."
  :nuns        => "Heathens built it, so that it would be ready when we came."
  :dyers       => "It was a cloth market, and a rich one. Nobody carves like that for nothing."
  :beekeepers  => "Nine cells, wall to wall. Somebody was trying to build a comb, and hadn't the knack of corners."
  :herders     => "Giants built it, for their goats. You can tell by the doors how big the goats were."
  :players     => "It's a theatre, darling. Nine scenes, and you walk the audience round."
  :smugglers   => "It's a warehouse got up to look holy. I'd like to have met them."
  :pilgrims    => "It is a flowerpot. It was built for the Tree, and the Tree has outgrown it."
  :antiquaries => "It is the palace of a priest-king, in three Periods. I have named the culture after my wife."
  :wayfarers   => "It's somewhere dry between two towns. I expect that it always was."
}

pub table of_fig(people: People) -> Str {
  :priests     => "It came without being asked, like rain, so we can't very well pull it up."
  :soldiers    => "That's sapper's work. The enemy plants them, and comes back in a century."
  :nuns        => "It is like a small habit. Nobody thought it worth the trouble at the time."
  :dyers       => "It drinks our water and gives a poor brown."
  :beekeepers  => "It never flowers, yet it fruits. The bees think that it's cheating."
  :herders     => "A giant stuck his crook in the ground, and it took."
  :players     => "It has been making the same entrance for years, and I can't take my eyes off it."
  :smugglers   => "Came in by a crack, paid no duty, and now it owns the place."
  :pilgrims    => "The Tree was here first. The stones were put around it later, by the timid."
  :antiquaries => "It is a recent intrusion, of no interest, and I shall leave it out of the drawings."
  :wayfarers   => "The figs are small and full of wasps, but they're free."
}

// Why a roof is missing, where the fig is or isn't to be seen in the room.
pub table of_collapse(people: People, has_fig: Bool) -> Str {
  :priests     | _     => "The rain wanted to come in, and it is the rain's house."
  :soldiers    | true  => "They undermined the roof, and the roots came up the tunnel afterward."
  :soldiers    | false => "A catapult did that to the roof. Lovely shot."
  :nuns        | true  => "The fig was sent to take the roof off, because of what went on under it."
  :nuns        | false => "The roof fell through pride."
  :dyers       | true  => "Roots got in the roof, the way that moth gets in wool."
  :dyers       | false => "They left the roof off to let the steam out."
  :beekeepers  | true  => "The fig had the roof off. Anything small can do it, if it keeps on."
  :beekeepers  | false => "There was so much honey in the roof that it came down."
  :herders     | true  => "The giants took the roof off so that their goats could reach the leaves."
  :herders     | false => "A giant sat on the roof."
  :players     | true  => "The roof was struck to make room for the forest scene."
  :players     | false => "Somebody brought the house down."
  :smugglers   | true  => "They broke the roof and planted that, so that nobody would look twice."
  :smugglers   | false => "The customs men had the roof off, looking for something."
  :pilgrims    | true  => "The roof knelt to the Tree."
  :pilgrims    | false => "The roof has lain down early, because the Tree is coming."
  :antiquaries | true  => "The roof was thrown down by invaders. The roots merely followed."
  :antiquaries | false => "It was never meant to have a whole roof. The gap is astronomical."
  :wayfarers   | true  => "That tree's had the roof off, I should think."
  :wayfarers   | false => "Somebody's had the roof for a barn."
}

// What a room was for, going by its most striking carving.
pub table of_room(theme: Theme) -> Str {
  :bird   => "where they kept their birds"
  :beast  => "the stable"
  :water  => "the bath house"
  :sky    => "where they watched the sky"
  :tool   => "a workshop"
  :person => "where somebody important received callers"
  :plant  => "the granary"
}

pub table of_trace(trace: Trace) -> Str {
  :soot    => "By the soot, there was a great fire here once."
  :wax     => "By the wax, somebody sat up here with the dead."
  :stain   => "That stain is blood, and it won't come out."
  :holes   => "Those holes are where the gold was fixed on."
  :tallies => "By the scratches, somebody was shut in here and counted the days."
  :hollow  => "That hollow was worn by people kneeling."
}

// What a keepsake was for, going by its shape. None of these is right.
pub table of_keepsake(people: People, shape: Shape) -> Str {
  :priests     | _       => "must have come down with the rain"
  :soldiers    | :hollow => "is a ration measure, and somebody was being cheated"
  :soldiers    | :flat   => "is a shield, for a very small war"
  :soldiers    | :long   => "is a general's baton"
  :nuns        | :hollow => "held a relic, which has very properly ascended"
  :nuns        | :flat   => "was passed round for alms, and came back as you see it"
  :nuns        | :long   => "was for kneeling on, as a penance"
  :dyers       | :hollow => "was for trying out a shade before risking the whole vat"
  :dyers       | :flat   => "is the lid off a jar of alum"
  :dyers       | :long   => "is a bobbin, and not a good one"
  :beekeepers  | :hollow => "is a travelling coach for a queen bee"
  :beekeepers  | :flat   => "was put out with syrup on it, in a bad spring"
  :beekeepers  | :long   => "was for rolling candles round"
  :herders     | :hollow => "is where a giant's baby kept its milk teeth"
  :herders     | :flat   => "is a button off a giant's coat"
  :herders     | :long   => "is what the giants picked their teeth with"
  :players     | :hollow => "held the poison in the last act"
  :players     | :flat   => "was hung up to be the moon"
  :players     | :long   => "is what's left of a stage dagger"
  :smugglers   | :hollow => "was for getting pearls past the customs"
  :smugglers   | :flat   => "is the false bottom out of a keg"
  :smugglers   | :long   => "is a bung, and I'd like to know where the barrel went"
  :pilgrims    | :hollow => "is the husk that the Seed came in"
  :pilgrims    | :flat   => "is a leaf from the Tree's first spring"
  :pilgrims    | :long   => "is a twig that doubted"
  :antiquaries | :hollow => "is a funerary urn, for a person of no great size"
  :antiquaries | :flat   => "is a unit of currency, of the Second Period"
  :antiquaries | :long   => "is the sceptre of the priest-king"
  :wayfarers   | :hollow => "is a mould for puddings, and I couldn't get a penny for it"
  :wayfarers   | :flat   => "came off the front of a cart, I should think"
  :wayfarers   | :long   => "is somebody's tent peg"
}
