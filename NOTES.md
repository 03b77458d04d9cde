# Notes

## What must always hold
1. Every stone is in exactly one place in each century. None is lost, doubled, or put where another
   already is.
2. A stone keeps its carvings wherever it goes.
3. Nothing stays standing without support, and nothing falls without a cause.
4. Inhabitants explain the ruin only from what survives in their time or has been handed down.
5. Newcomers use only rooms that are fit for what they want.
6. The same seed always grows the same history, however I wander in it, and moving the seed grows
   another.
7. Nothing that I type ends my visit, unless I ask to leave.
8. An inhabitant who names an earlier people in any answer also names them when I ask about the people
   in that century.
9. From its coming onward, each keepsake is in exactly one place in each century. It changes room only
   when tenants find it and carry it off.
10. Inhabitants know a keepsake's name, owners or use only by a tale that has reached them.
11. Asked about a people, the stones leave out nothing that they'd tell of them century by century, and
    add nothing.
12. Asking about a people never walks me anywhere.
13. Nobody is said to have seen a thing unless they did, and word of that has reached the speaker.
14. A name that I type counts just the same with "'s", a bracket or a colon beside it.
15. A question that names one people and nothing else gets the same answer in every room.

## Other rules

### The temple and its tenants
- Earthquakes, floods, lightning and drought come in the same years of every history, so every
  difference between two histories is the seed's doing.
- A slab rests on two pillars and a crown on both slabs. A side room's inner slab also rests on the
  nearest pillar of the middle room beside it. A stone that loses its support drops in its own room.
- A living trunk can hold up one stone, which falls if the trunk dies. A trunk that's felled or killed
  grows again from its stump.
- Each people has a chief room, which it can't stay without. The antiquaries' is their excavation.
  Tenants who lose it flee, and only wayfarers pass through in that century. Another use goes without a
  room only if every room that would suit it is taken.
- No people comes twice, and the last century is always the antiquaries'.
- Rain takes old soot, wax and stains from a room that's roofless once a century's mending is done. A
  fire in a roofless room leaves no soot.
- Menders go by a stone's shape, so a carving can end up standing in another room.

### Keepsakes
- The Rain Priests have a gong from year 0. In the year that they come, the soldiers bring a helmet, the
  Grey Nuns a thimble, the dyers a pestle, the beekeepers a smoker, the goatherds a whistle, the players
  a mask, the smugglers a lantern and the Green Pilgrims a flask. Antiquaries and wayfarers bring none.
- Tenants keep all that they have in their chief room, but the antiquaries use their museum, which has no
  other exhibits. Those who leave in their own time leave it all lying there, and those who flee bury it there.
- A flood buries whatever is lying in the three south rooms. Leaves that bury stones in a room bury
  whatever is lying there. Neither touches what's being kept.
- Each century, in the year that their rooms are chosen, tenants find and keep whatever is lying in a
  room that they use. They also take everything, buried or lying, from a room where they dug out stones
  that century, and the antiquaries from their excavation. Wayfarers take nothing.
- A keepsake looks more worn when it has been here 100, 300, 500 and 800 years.

### Tales and inscriptions
- Tenants who leave in their own time meet their successors, and the antiquaries hear the last tenants
  even if those have just fled. Successors keep every tale of a collapse or a keepsake, and about two in
  three of the rest.
- A tale that has gone by mouth for four centuries is a legend. Speakers then call its people "the old
  people", though "Handed down" tells the visitor whose legend it is. In a legend, a moved stone walked in
  the night, and a keepsake keeps its name but has a marvel for its use.
- Moving a stone, other than by digging it up, begins a tale that tells only that its movers shifted it
  from where they found it.
- Owners begin a tale of their keepsake's name and use in the century that they bring it. It's never
  inscribed.
- An inscription becomes grounds for an explanation in the century after it's cut, and takes the place of
  the same tale as it was heard.
- An inscription is signed, so its readers learn who cut it. It says "here", so on a moved stone they take
  it to mean the wrong room. It names no witness, so those who have a collapse by way of one, however many
  mouths ago, don't say who saw it.

### What inhabitants say
- Inhabitants can't see a stone that's buried or laid face down, but a visitor can examine and ask it.
- "We" is the people and not the speaker, who may never have seen a stone that "we" shifted.
- Speakers call a room by its bearing. If they say where they found a keepsake, or which was a people's
  chief room, "(That is the Gate.)" follows for the visitor.
- They guess a stone's past from where they see it, and a room's past from a stone in it, and may be
  wrong. They make neither guess if they hold a tale, even a legend, that the stone was moved.
- `hear inscription` explains the stone that it's cut on. What it says of a room comes only when that
  room is asked about.
- With a keepsake's tale, they say whose it was and what it was for, even if it's buried. Without the tale,
  they call one that's kept or lying in any room by its look, and guess wrongly, each people in its own
  way. Of a buried one they then know nothing.
- Those who keep a keepsake that they found say which room they found it in, for as long as they stay.
  They don't pass that on.
- They can name an earlier people just if they hold a tale from them that isn't a legend, whether heard or
  read, and whatever it's about. Asked about the people, they name each of those once, and last any that
  they can name only by a keepsake's tale. Those who can name nobody speak of "the old people" if they
  hold any legend from an earlier people.
- Asked about one people, even their own, they give the name, the chief room and its use, and the keepsake,
  each only by a tale that isn't a legend. If tales disagree about the room, word of mouth wins over
  writing. Those who can't name that people say so, and then give as "the old people's" any room and
  keepsake that the legends from that people have.
- "Can see" gives a keepsake by its look, and never by its name. For one people, it has the tenants' own
  rooms, any writing that they go on, and the keepsake if they speak of it and it isn't buried.
- "Handed down" gives grounds for each people that's named. It says "what the Rain Priests wrote on" once
  for each people, with their stones after it.

### The visit
- A visitor can stand in year 0, the day that the temple was finished, and at the end of each of the
  ten centuries. A year leads to the end of its century.
- Asking about a stone, a room or a keepsake that has come walks the visitor to it.
- The stones tell only what has happened by the year that they're asked in. Of one people, they give the
  lines that `ask temple` has had about them, in order, and so leave out the inscriptions of year 0.
- Of a keepsake or a people that hasn't come by this year, the only answer is that no such thing, or no
  such people, has come here. `ages` begins at the coming, and says that only if there's none. But `examine`
  says of any people except the present tenants that they aren't here.
- There's no prompt, and a blank line ends each answer. Nothing is saved.

### Names in a line
- A room goes by its name, its present use or its bearing ("the north room"), and the visitor's own by
  "here" or "this room". A stone goes by its carving, its seat in the structure ("the west pillar") or the
  job that tenants have given it ("the doorstep"). A keepsake goes by its name or its look ("the iron
  bowl"), and each of the ten peoples by its whole name or the last word of it.
- Any mark but a hyphen parts a name from the next word, and "'s" may be straight or curly. Marks count
  inside a number, so `century .5` is refused.
- A line means leaving just when its only word is `quit`, `q` or `exit`, not counting words such as "the",
  or any of `. , ? ! " '` around it.

### Questions
- A question that begins by addressing the stones is answered by the stones. One that's put to the tenants
  by name, in its first words or anywhere before "about", is answered by them. With `hear`, `listen` or
  `talk`, anyone is addressed only if there's an "about", so `hear the stones in the library` is for the tenants.
- "About" parts who is asked from what is asked, and counts for nothing at the end of a line. Of two
  peoples, the question is about the first that comes after any "about" and isn't being addressed, and `ages`
  and `examine` take the one that `ask` does. A room before "about" says whose seat, job or trace (such as
  soot) is meant, unless another is named after it. If the tenants are addressed, that's all that such a
  room does, so it doesn't say whose inscription or roof is meant.
- A question that names several things is about the first of these: a carving, a keepsake, a seat, a job,
  a trace, an inscription, the fig, the temple, the tenants, a room. It's about one people only if it names
  nothing else, not even "here", "people", the wayfarers or a speaker, apart from whoever is addressed.
- A word from the description of the tenants' doings in a room means that room, unless the question names
  a people. But tenants who are addressed can be asked about a thing in it, as in "ask the players about
  the king".

### Planting
- Planting in a room puts the seed by that room's crown, and naming a seat puts it by the stone that was
  first set there. Planting is refused if it names a keepsake, even along with a room. `move` plants only
  if the line says "seed" or "fig", and else it walks.
- The seed never goes to a place after "from" or "out of". The place after "to" or "into" wins over any
  other, and a plain "to" over "next to". If it's only a seat or a job, a room that's named before it says
  whose, as in "plant in the library next to the east pillar". A stone that's named after it counts only if
  it's a room that the stone is in, or was first set in, as in "move the seed to the library, by the mouse".
- If "to" leads to no place, as in "to see what happens", the rest of the line counts. But `move` with
  "to the" or "into" moves nothing unless the place after that is understood.
