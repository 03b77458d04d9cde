# Notes

## Open questions
- Should a room before "about" also say whose inscription or roof is meant? The rule gives only a seat, a
  job or a trace, so `ask the players in the gate about the inscription` explains the one in my own room.

## What must always hold
1. Every stone is in exactly one place in each century. None is lost, doubled, or put where another
   already is.
2. A stone keeps its carvings wherever it goes.
3. Nothing stays standing without support, and nothing falls without a cause.
4. Inhabitants explain the ruin only from what survives in their time or has been handed down.
5. Newcomers use only rooms that are fit for what they want.
6. The same seed always grows the same history, however I wander in it, and moving the seed grows
   another.
7. Nothing that I type ends my visit, unless I ask to leave.
8. An inhabitant who names an earlier people in any answer also names them when I ask about the people
   in that century.
9. From its coming onward, each keepsake is in exactly one place in each century. It changes room only
   when tenants find it and carry it off.
10. Inhabitants know a keepsake's name, owners or use only by a tale that has reached them.
11. Asked about a people, the stones leave out nothing that they'd tell of them century by century, and
    add nothing.
12. Asking about a people never walks me anywhere.
13. Nobody is said to have seen a thing unless they did, and word of that has reached the speaker.
14. A name that I type counts just the same with "'s", a bracket or a colon beside it.
15. A question that names one people and nothing else gets the same answer in every room.

## Other rules
- A visitor can stand in year 0, the day that the temple was finished, and at the end of each of the
  ten centuries.
- The stones tell what really happened. Only the inhabitants are limited to what survives or was
  handed down.
- Earthquakes, floods, lightning and drought come in the same years of every history, so every
  difference between two histories is the seed's doing.
- A slab rests on two pillars and a crown on both slabs. A side room's inner slab also rests on the
  nearest pillar of the middle room beside it.
- A living trunk can hold up one stone, which falls if the trunk dies.
- A trunk that's felled or killed grows again from its stump.
- Tenants who lose their chief room flee, and only wayfarers pass through in that century. Tenants who
  leave in their own time meet their successors, who keep every tale of a collapse and about two in
  three of the rest.
- No people comes twice. The last century is always the antiquaries', who hear the last tenants' tales
  even if those have just fled.
- A tale that has gone by mouth for four centuries is a legend, and loses its names.
- Asked about the people, an inhabitant names, once each, every earlier people of whom they hold a
  tale that isn't yet a legend, whether heard or read, and whatever it's about. The "Handed down" line
  gives grounds for each name.
- A people known only from legends stays nameless in speech, though "Handed down" tells the visitor
  whose legend it is. Those who can name nobody speak of "the old people" if they hold any legend from
  an earlier people.
- A tale that a stone was moved tells only that its movers shifted it from where they found it,
  wherever it is now. As a legend, the stone walked in the night. Those who hold no such tale guess
  from where they see it, and may be wrong.
- Digging a stone up begins no tale.
- Speakers call a room by its bearing. If they say where they found a keepsake, or which was a people's
  chief room, "(That is the Gate.)" follows for the visitor.
- "Handed down" says "what the Rain Priests wrote on" once for each people, with their stones after it.
- "We" is the people and not the speaker, who may never have seen a stone that "we" shifted.
- Nobody guesses what a room once was from a stone that they hold a tale of moving, even a legend.
- Inhabitants can't see a stone that's buried or laid face down, but a visitor can examine and ask it.
- An inscription is signed by the people who cut it, so whoever can read it learns their name.
- An inscription names no witness. Those who have a collapse by way of one, however many mouths ago,
  tell it without saying who saw it. What's read takes the place of the same tale as it was heard.
- An inscription becomes grounds for an explanation in the century after it's cut.
- An inscription says "here", so those who read it on a moved stone take it to mean the wrong room.
- `hear inscription` explains the stone that it's cut on. What it says of a room comes only when that
  room is asked about.
- Rain takes old soot, wax and stains from a room that's roofless once a century's mending is done. A
  fire in a roofless room leaves no soot.
- Menders go by a stone's shape, so a carving can end up standing in another room.
- The stones tell only what has happened by the year that they're asked in.
- In a question, a room goes by its name, its present use or its bearing ("the north room"), and a
  stone by its carving, its seat or its job.
- Any mark but a hyphen parts a name from the next word, and "'s" may be straight or curly. Marks inside
  a number still count, so `century .5` is refused.
- A question that's put to the tenants by name, as in "ask the actor about the fig", is answered by them.
  One that begins by addressing the stones is answered by the stones. With `hear`, `listen` or `talk`,
  anyone is addressed only if there's an "about", so `hear the stones in the library` is for the tenants.
- An "about" that ends a line counts for nothing.
- A room that's named before "about" says whose seat, job or trace is meant, unless another is named
  after it. "Here" and "this room" name the visitor's own, in a planting too.
- Asking about a stone or a room walks the visitor to it. A year leads to the end of its century.
- Planting in a room puts the seed by that room's crown, and naming a seat puts it by the stone that was
  first set there. Planting keeps the visitor's room and century. `move` plants only if the line says
  "seed" or "fig", and else it walks.
- The seed never goes to a place after "from" or "out of". The place after "to" or "into" wins over any
  other, and a plain "to" over "next to". If it's only a seat or a job, a room that's named before it says
  whose, as in "plant in the library next to the east pillar". A stone that's named after it counts only if
  it's a room that the stone is in, or was first set in, as in "move the seed to the library, by the mouse".
- If "to" leads to no place, as in "to see what happens", the rest of the line counts. But `move` with
  "to the" or "into" moves nothing unless the place after that is understood.
- There's no prompt, since the program prints whole lines. A blank line ends each answer. Nothing is saved.

### Keepsakes
- The Rain Priests have a gong from year 0. In the year that they come, the soldiers bring a helmet, the
  Grey Nuns a thimble, the dyers a pestle, the beekeepers a smoker, the goatherds a whistle, the players
  a mask, the smugglers a lantern and the Green Pilgrims a flask. Antiquaries and wayfarers bring none.
- Tenants keep all that they have in their chief room, but the antiquaries use their museum. Those who
  leave in their own time leave it all lying there, and those who flee bury it there.
- The museum shows no exhibit but the keepsakes that are kept there.
- A flood buries whatever is lying in the three south rooms. Leaves that bury stones in a room bury
  whatever is lying there. Neither touches what's being kept.
- Each century, in the year that their rooms are chosen, tenants find and keep whatever is lying in a
  room that they use. They also take everything, buried or lying, from a room where they dug out stones
  that century, and the antiquaries from their excavation. Wayfarers take nothing.
- A keepsake looks more worn when it has been here 100, 300, 500 and 800 years.
- Of one that hasn't come by this year, `examine`, `ask` and `hear` say only that no such thing has come
  here. `ages` begins at its coming, or says the same if it never comes. The visitor walks to a keepsake
  only if it has come.
- In a question, a keepsake goes by its name or its look ("the iron bowl"). A question that also names
  a carving is about that stone. Planting is refused if it names a keepsake, even along with a room.
- Owners begin a tale of their keepsake's name and use in the century that they bring it. Successors who
  hear their tales always keep this one, and so do theirs. It's never inscribed, and an empty century
  ends it.
- With that tale, inhabitants say whose it was and what it was for, even if it's buried. As a legend, it
  keeps the thing's name, but the owners are nameless and the use is a marvel.
- Without the tale, they call one that's kept or lying in any room by its look, and guess wrongly, each
  people in its own way. Of a buried one they know nothing.
- "Can see" always gives a keepsake's look, since its name comes only by the tale.
- Those who keep one that they found say which room they found it in, for as long as they stay. They
  don't pass that on.

### A people by name
- In a question, each of the ten peoples goes by its whole name or the last word of it. Of two, it's the
  first that comes after any "about", so "ask the soldiers about the dyers" is about the dyers. Tenants
  who are named first are the ones asked, even with no "about". `ages` and `examine` take the same one.
- A question that also names anything else, even "here", "people", the wayfarers or a speaker, isn't
  about one people. But it can be put to the tenants, or to the stones, with or without "about", as
  in "ask the stones who the soldiers were".
- In a question that names a people, a word from the description of the tenants' doings in the room
  counts for nothing. But tenants who are addressed can be asked about a thing in it, as in "ask the
  players about the king".
- `ask` gives every line that `ask temple` has had about them by this year, in order. So it leaves out
  the inscriptions of year 0.
- `hear` gives their name, their chief room and its use, and the keepsake that they brought, but only as
  far as those have been handed down. Tenants say this of themselves. The antiquaries' chief room is
  their excavation.
- Of an earlier people, inhabitants give the name if they hold any tale from them that isn't a legend.
  They add the room and the keepsake each only by such a tale of it, so a moved inscription can mislead
  them. If tales disagree about the room, they go by word of mouth before what they read.
- Those who hold only legends from a people say that they don't know the name, and then give the room
  and the keepsake as "the old people's", if the legends do. Those who hold no tale say only the first.
- "Can see" has the tenants' own rooms, any writing that they go on, and the keepsake if they speak of
  it and it isn't buried.
- Of a people who haven't come by this year, `ask` and `hear` say only that no such people have come
  here. `ages` begins at their coming, or says the same if they never come.
- `examine` describes the present tenants, and says of any others that they aren't here.
