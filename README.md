# The Fig and the Temple

Walk through a ruin in any century, and ask its stones how roots, collapses and new tenants made the
rooms what they are. The temple has nine rooms and 54 carved stones. A fig seed falls in one joint,
and a thousand years follow from it. Move the seed, and you get another history. Most tenants
bring a keepsake, such as a gong or a helmet, for later ages to find and puzzle over.

    stet build
    tmp/main

Type one command on each line:

| Command | What it does |
|-|-|
| `look`, `map` | Shows this room, or the whole temple from above |
| `finds` | Lists the keepsakes that tenants have brought by this year, and where each is now |
| `north`, `go library` | Walks through a door, or to any room |
| `later`, `earlier`, `century 4`, `year 400` | Steps between centuries, from year 0 to year 1000 |
| `examine heron` | Looks closely at a stone, a doorstep, a keepsake, a trace, the fig, the people or the temple |
| `ask`, `ask heron` | The stones tell what really happened to this room, or to any of those |
| `hear`, `hear heron` | An inhabitant explains it, and you see what they had to go on |
| `ages`, `ages heron` | Every age explains it in turn |
| `ask soldiers`, `hear nuns`, `ages Rain Priests` | Tells of one people: all that they did here, or what inhabitants know of their name, chief room and keepsake |
| `plant heron`, `plant kitchen` | Moves the first seed, and compares the new history and its museum with the last |
| `help`, `quit` | |

You can also use your own words, as in `ask the actor about the gate's doorstep`. But a line is read by
its key words, so a long one can be mistaken, with no warning. The short forms above are the sure ones.

You start in the Hall, in year 600. Here's part of a first visit:

    > ask doorstep
    The cloud answers. "I was cut to be the west roof slab of the Sanctum. They
    told me that the cloud is carved life size, as it was first seen."
      417  Roots pried the jar loose in the Sanctum. I was resting on it, and I
           fell. Those roots came from the seed in the Hall, by way of the
           Dormitory and the Library.
    ...
    > year 900
    > hear cloud
    A girl with a kid under each arm says: "The cloud fell off the sky, and the
    giants kept it. It was carved to be a doorstep. See how well it fits. The
    little marks on it are worm tracks."
      Can see:     the cloud and writing.
      Handed down: nothing about it.

## What's proved
The proofs are about the history, what inhabitants have to go on, and where the visitor is. For every
rule below, these are only tested:
- Which command a typed line is taken for, and which stone, room or people it's taken to name.
- The words that are printed, including all that inhabitants say, and that they come from the right
  century.
- That growing a history or answering a question never crashes.

**The stones**
- In every century, each of the 54 stones is in exactly one place, and no two share a place in the
  structure or a job, such as being a room's doorstep. That a stone is moved only to a free place is
  checked on every move.
- A stone never loses its figure or any inscription on it.
- Every standing stone has all the stones that the plan puts under it, or is gripped by a living
  trunk. When a stone is moved or the fig changes, no other stone moves unless it has lost its
  support, and then it drops in its own room. Nobody sets a stone where it lacks support. That the plan
  names the right supports is only tested.
- In each century, every stone is where the chronicle, the record of events, last put it. That the
  years only go forward is checked each time that they move. The causes in the chronicle are only tested.

**The keepsakes**
- From its owners' first century onward, and not before, each keepsake is in exactly one place in each
  century. It starts in its owners' keeping.
- If a keepsake has changed room since the century before, the tenants found it in the old room, and
  keep it in one that they use. Which ones they find, which room they keep them in, and when one is left
  or buried are only tested.

**The rooms**
- In every century, each room that tenants use has what that use needs, such as a whole roof or
  daylight. What a need asks of a room, and how much roof a room counts as having, are only tested.
- When rooms are chosen, none gets two uses, and a use goes without only if every room that would suit
  it is taken. That tenants seek a room for every use, and move into all that were chosen, is only tested.
- No room that's open to the sky has soot overhead. Which other traces survive is only tested.

**The tales**
- After year 0, every tale that a people holds came in one of four ways:
  - It was passed on by the people of the century before, who held it or had just lived through it.
  - They can write, and read it on a stone that's neither buried nor face down in their century.
  - They began it, about something that the chronicle has in their century.
  - It's their own reading of a carving that they can see.
- A tale that's passed on is marked as coming from writing just if it was read, however many mouths ago.
  That speakers then name no witness for it is only tested.
- No tale is passed by mouth to or from a time when nobody lived here.
- The rest is only tested: that whoever begins a tale really saw, did or owned the thing, what a collapse
  is blamed on, what readers take an inscription to mean, when a tale becomes a nameless legend, and
  which tales a century must hold.

**What inhabitants go on**
- They go on nothing but what's in sight in their century, the tales that their people hold, and where
  they found a keepsake. Only its finders know that, and only while they keep it.
- Asked about a stone, they see it if it's in sight, and look at no other stone. Asked about a room or a
  trace, they look at no other room. That they see all that's in the room is only tested.
- Asked about a stone, a room or a trace, they go on all their tales about it, and no others. For a room,
  that includes tales that a stone in sight there was moved. Which stone or room a tale counts as being
  about is only tested.
- Asked about a keepsake, they go on its tale if they hold it, and on its look unless it's buried. They
  use no other tale or sight.
- Asked about the people at large, they go on every tale that they hold from another people.
- Asked about one people by name, they go on just the tales from that people, and leave out the legends
  unless those are all that they have. If they give a chief room, it's a room that those tales name. That
  it's the chief one, and that they give it whenever a tale does, are only tested.

**The visit**
- However a visitor wanders, the history is the one that its seed grows, and that depends on nothing
  but the seed. Only planting moves the seed, and it keeps the room and the century. Only a step in
  time changes the century.
- A question that's taken to be about a people leaves the visitor in the same room.
- Short of a crash or lost output, a visit ends only when the visitor leaves, or the input ends or can't
  be read. A line means leaving just when its only word is `quit`, `q` or `exit`, not counting
  words such as "the", or any of `. , ? ! " '` around it. Splitting a line into those words is only tested.
- No line can crash the step that sorts it into a command.

## What's only tested
There are just 54 histories, and the tests check these in every century of all of them:
- The plan's supports, and what each use needs of a room, agree with separately written versions.
- Every event's recorded cause was there at the time: the roots in that room, the earthquake in that
  year, the stone that had been underneath, the people who lived here.
- The stones tell just what befell each stone, each room, the fig and the people, with the right years,
  names, first causes and route of the roots, and nothing from the future.
- Asked about one people, the stones give just the lines of `ask temple` that name them, in order, up to
  this year. Before their coming, `ask` and `hear` give nothing away, and `ages` begins at it.
- Walking through the rooms shows each stone once, as standing, fallen, reused or buried. Examining one
  shows its figure and each of its inscriptions.
- The same disasters come in the same years, and stumps grow again.
- No people comes twice. Tenants flee if they lose their chief room, and else stay their time, or until
  the antiquaries come. The chronicle accounts for who is here, and for each room that they use.
- A tale that's read says what is cut on its stone, and readers miss none. A tale of a collapse is begun
  by the people who were there, blames what caused it, and is kept while anyone lives here.
- A people is said to have seen a collapse, or the tree come up, only if they were there and their word
  has reached the speaker by mouth.
- Asked about the people, inhabitants name just those earlier peoples of whom they hold a tale that
  isn't a legend, each once and with grounds. No other answer of theirs names one that they leave out.
  Whoever can read an inscription can name the earlier people who cut it.
- Tenants give their own name, chief room and keepsake. Of an earlier people they give each just if a
  tale does, and never tie a legend to a name. The visitor is told which room a bearing means.
- Until it's a legend, a tale that a stone was moved says only that its movers shifted it from where
  they found it, and the chronicle shows that they did.
- Nobody guesses a room's past from a stone that they say was moved, or explains a trace that isn't
  there in their century.
- Inhabitants never name a people, a room's former use or a carving's true meaning that hasn't come
  down to them. The rest of their wording is tested by examples.
- Just what the rules say befalls each keepsake, by a separate model that goes a year at a time. `finds`,
  `look`, `examine` and `ask` give its place, its wear and its story so far.
- A keepsake's tale is held from its owners' first century until an empty one, and is never inscribed.
  Inhabitants give its name, owners or use only by that tale, and only its finders say where it was.
- Each seed grows a different history. The comparison that `plant` prints is right for every pair.
- A question finds each room by its name, use or bearing, each stone by its seat or job, and each people
  by its name or last word. The tenants answer one that's put to them by name.
- Every question about every stone, keepsake, people and room gets an answer from the built program.

Generated walks are compared with a plain model of the visitor's seed, century and room. The drawings
and the reading of commands are tested by examples and generated input. These are also tried in many
set phrases, in one history:
- Each kind of name counts the same with "'s", a bracket, a quotation mark, a colon or a semicolon beside it.
- The seed goes to the place after "to" or "into", and not to the one that it's taken from.
- "About" counts for nothing at the end of a line, and a room before it says whose seat, job or trace is
  meant. The stones answer what's put to them. `ages` and `examine` take the same of two peoples as `ask`.
- No word of any room's description turns a question away from the people that it's about, unless it's a
  key word in every room, such as "roof".
