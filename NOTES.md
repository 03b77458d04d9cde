# Notes

## Open questions
- Should the antiquaries hear the tales of tenants who have just fled? Here they do, though in any other
  century a flight ends all hearsay. It happens with the seed by the owl, the sleeper or the hen.
  Otherwise they would know only what they can see and read.
- Should `hear inscription` read the words out? Here it gets the explanation of the stone that they're
  cut on, and what they say of a room comes only when that room is asked about.
- Should people remember digging a stone up? Here digging begins no tale, so those who dug one out say
  only that it must have dropped from overhead.
- Can someone say both "I have never seen the dove" and "We shifted it"? Here they can, of a stone that
  their people moved and that's now hidden, since "we" is the people and not the speaker. Otherwise
  they would say that it's out of sight now.

## What must always hold
1. Every stone is in exactly one place in each century. None is lost, doubled, or put where another
   already is.
2. A stone keeps its carvings wherever it goes.
3. Nothing stays standing without support, and nothing falls without a cause.
4. Inhabitants explain the ruin only from what survives in their time or has been handed down.
5. Newcomers use only rooms that are fit for what they want.
6. The same seed always grows the same history, however I wander in it, and moving the seed grows
   another.
7. Nothing that I type ends my visit, unless I ask to leave.
8. An inhabitant who names an earlier people in any answer also names them when I ask about the people
   in that century.

## Other rules
- A visitor can stand in year 0, the day that the temple was finished, and at the end of each of the
  ten centuries.
- The stones tell what really happened. Only the inhabitants are limited to what survives or was
  handed down.
- Earthquakes, floods, lightning and drought come in the same years of every history, so every
  difference between two histories is the seed's doing.
- A slab rests on two pillars and a crown on both slabs. A side room's inner slab also rests on the
  nearest pillar of the middle room beside it.
- A living trunk can hold up one stone, which falls if the trunk dies.
- A trunk that's felled or killed grows again from its stump.
- Tenants who lose their chief room flee, and only wayfarers pass through in that century. Tenants who
  leave in their own time meet their successors, who keep every tale of a collapse and about two in
  three of the rest.
- No people comes twice. The last century is always the antiquaries', who hear the last tenants' tales
  even if those have just fled.
- A tale that has gone by mouth for four centuries is a legend, and loses its names.
- Asked about the people, an inhabitant names, once each, every earlier people of whom they hold a
  tale that isn't yet a legend, whether heard or read, and whatever it's about. The "Handed down" line
  gives grounds for each name.
- A people known only from legends stays nameless in speech, though "Handed down" tells the visitor
  whose legend it is. Those who can name nobody speak of "the old people" if they hold any legend from
  an earlier people.
- A tale that a stone was moved tells only that its movers shifted it from where they found it,
  wherever it is now. As a legend, the stone walked in the night. Those who hold no such tale guess
  from where they see it, and may be wrong.
- Nobody guesses what a room once was from a stone that they hold a tale of moving, even a legend.
- Inhabitants can't see a stone that's buried or laid face down, but a visitor can examine and ask it.
- An inscription is signed by the people who cut it, so whoever can read it learns their name.
- An inscription becomes grounds for an explanation in the century after it's cut.
- An inscription says "here", so those who read it on a moved stone take it to mean the wrong room.
- Rain takes old soot, wax and stains from a room that's roofless once a century's mending is done. A
  fire in a roofless room leaves no soot.
- Menders go by a stone's shape, so a carving can end up standing in another room.
- The stones tell only what has happened by the year that they're asked in.
- In a question, a room goes by its name, its present use or its bearing ("the north room"), and a
  stone by its carving, its seat or its job.
- A question that's put to the tenants by name, as in "ask the actor about the fig", is answered by them.
- Asking about a stone or a room walks the visitor to it. A year leads to the end of its century.
- Planting in a room puts the seed by that room's crown, and naming a seat puts it by the stone that was
  first set there. Planting keeps the visitor's room and century. `move` plants only if the line says
  "seed" or "fig", and else it walks.
- There's no prompt, since the program prints whole lines. A blank line ends each answer. Nothing is saved.
