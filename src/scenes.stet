// What tenants are seen doing in a room, and the words of it that a visitor can ask about.
import ./peoples { Use }

pub data Scene {
  text: Text,
  words: List<Text>,   // in lower case
  things: List<Text>,  // those of the words that name something to be seen
}

pub fn of(use: Use) -> read Scene { scenes[Int(use)] }

const scenes: List<Scene> = Use.all.map(use => Scene.new(marked(use)))

fn Scene.new(description: Str) -> Scene {
  lower = description.lower_ascii()
  words = lower.split_in(ascii_set(" ,.'")).filter(word => not word.is_empty())
  Scene {
    text: unmarked(description),
    words: words.map(word => unmarked(word)),
    things: words.filter(word => word.starts_with("[")).map(word => unmarked(word)),
  }
}

fn unmarked(text: Str) -> Text { text.replace("[", "").replace("]", "") }

// Put brackets around each word that names a thing, so that the tenants can be asked about it.
table marked(use: Use) -> Str {
  :shrine     => "A [basin] stands empty, and everyone who passes looks into it."
  :archive    => "Every shower since the founding is written on a palm [leaf], and hung on a [peg]."
  :strongroom => "It holds seed [corn], lent out in dry years and counted back in wet ones."
  :cells      => "Twenty [mats] lie around one [lamp]. Somebody is always awake, listening."
  :dance_hall => "They stamp in a [ring] until it sounds like a downpour."
  :tank       => "[Steps] go down into black [water], and every [drip] is heard."
  :cookhouse  => "[Lentils] are on, for the priests and for whoever is coming up the [road]."
  :porch      => "[Travellers] are given [water] here before they are asked their names."
  :cloud_post => "A [boy] lies on his back, calling out the shapes of [clouds] to a [clerk]."
  :guardroom  => "[Spears] hang in a [rack], and a [game] of [dice] has been going for years."
  :prison     => "There is one [prisoner]. He is let out to do the [accounts]."
  :beacon     => "A [stack] of [brushwood] waits for an enemy. [Wrens] have nested in it."
  :chapel     => "[Candles] burn before a perfectly blank [sheet] of [linen]."
  :infirmary  => "Six [cots] hang from the [stonework], and it smells of [vinegar] and [thyme]."
  :garden     => "[Rue] and [feverfew] grow in rows where the paving has been lifted."
  :vats       => "[Indigo] works and stinks in the [vats]. Even the [spiders] are blue."
  :drying     => "Wet [cloth] hangs in lengths, turning from green to blue as you watch."
  :counting   => "[Bales] are stacked to the roof, and a [notch] is cut for each."
  :hives      => "[Straw] [hives] sit on every [ledge], and the stones themselves seem to hum."
  :honey      => "[Combs] [drip] through [muslin]. Every [table] leg stands in a [dish] of [water]."
  :brewery    => "[Crocks] tick and mutter along the wall."
  :fold       => "A [goat] is standing on the highest thing that it could find."
  :dairy      => "[Cheeses] sit in rows in the dark, like a congregation."
  :hut        => "Three generations and a sick [kid] share a [dung] [fire]."
  :stage      => "A [king] is being murdered for the third time today, louder."
  :wardrobe   => "Tin [crowns] and horsehair [beards] hang from [pegs]."
  :tavern     => "Everyone's [debts] are scratched by the door, beside their [reviews]."
  :cache      => "Forty [sacks] of untaxed [salt] lie under a [sign] that warns of plague."
  :still      => "A [copper] [coil] drips fig [brandy] into a baptismal [jug]."
  :stable     => "The [mules] wear felt [shoes], and have been taught not to bray."
  :grove      => "They walk around the trunk barefoot, tying [rags] to what they can reach."
  :dreaming   => "[Sleepers] lie among the roots with a [candle] each, waiting to be told."
  :hostel     => "[Strangers] compare [blisters] around a [fire] in which no fig [wood] is burned."
  :trench     => "[String] divides the floor into [squares], and a man is brushing one of them."
  :museum     => "The [shelves] are lined with [velvet], and a [clerk] is ruling [labels]."
  :office     => "The temple is being drawn as it must have been, with a [dome]. [Ink] has been spilled."
}
