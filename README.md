# The Fig and the Temple

Walk through a ruin in any century, and ask its stones how roots, collapses and new tenants made the
rooms what they are. The temple has nine rooms and 54 carved stones. A fig seed falls in one joint,
and a thousand years follow from it. Move the seed, and you get another history. Most tenants
bring a keepsake, such as a gong or a helmet, for later ages to find and puzzle over.

    stet build
    tmp/main

Type one command on each line:

| Command | What it does |
|-|-|
| `look`, `map` | Shows this room, or the whole temple from above |
| `finds` | Lists the keepsakes that tenants have brought by this year, and where each is now |
| `north`, `go library` | Walks through a door, or to any room |
| `later`, `earlier`, `century 4`, `year 400` | Steps between centuries, from year 0 to year 1000 |
| `examine heron` | Looks closely at a stone, a doorstep, a keepsake, a trace, the fig, the people or the temple |
| `ask`, `ask heron` | The stones tell what really happened to this room, or to any of those |
| `hear`, `hear heron` | An inhabitant explains it, and you see what they had to go on |
| `ages`, `ages heron` | Every age explains it in turn |
| `ask soldiers`, `hear nuns`, `ages Rain Priests` | Tells of one people: all that they did here, or what inhabitants know of their name, chief room and keepsake |
| `plant heron`, `plant kitchen` | Moves the first seed, and compares the new history and its museum with the last |
| `help`, `quit` | |

You start in the Hall, in year 600. Here's part of a first visit:

    > ask doorstep
    The cloud answers. "I was cut to be the west roof slab of the Sanctum. They
    told me that the cloud is carved life size, as it was first seen."
      417  Roots pried the jar loose in the Sanctum. I was resting on it, and I
           fell. Those roots came from the seed in the Hall, by way of the
           Dormitory and the Library.
    ...
    > year 900
    > hear cloud
    A girl with a kid under each arm says: "The cloud fell off the sky, and the
    giants kept it. It was carved to be a doorstep. See how well it fits. The
    little marks on it are worm tracks."
      Can see:     the cloud and writing.
      Handed down: nothing about it.

## What's proved
Each proof is about calls that return. That growing a history or answering a question never crashes is
only tested.

**The stones**
- In every century, each of the 54 stones is in exactly one place, and no two share a place in the
  structure or a job, such as being a room's doorstep. That a stone is moved only to a free place is
  checked on every move.
- No change to the ruin, and no century, takes away a stone's figure or any inscription on it.
- Every standing stone has all the stones that the plan puts under it, or is gripped by a living
  trunk. When a stone is moved or the fig changes, no other stone moves unless it has lost its
  support, and then it drops in its own room. Nobody sets a stone where it lacks support. That the plan
  names the right supports is only tested.
- Each century has every stone just where the chronicle of events up to its year has put it. That the
  years only go forward is checked each time that they move. The causes in the chronicle, and what the
  stones say from it, are only tested.

**The keepsakes**
- From its owners' first century onward, and not before, each keepsake is in exactly one place in each
  century. It starts in its owners' keeping.
- If a keepsake is in another room than a century before, the tenants are keeping it in a room that they
  use, as something that they found in the old one. Which ones they find, which room they keep them in,
  and when one is left or buried are only tested.

**The inhabitants**
- After year 0, every tale that a people holds came in one of four ways:
  - It was passed on by the people of the century before, who held it or had just lived through it.
  - They can write, and it's cut on a stone that's neither buried nor face down in their century.
  - They began it, about something that the chronicle has in their century.
  - It's their own reading of a carving that they can see.

  No tale is passed by mouth to or from a time when nobody lived here. What a collapse is blamed on,
  which of a century's two peoples was there to see it, that it's the owners who begin a keepsake's
  tale, and which tales a century must hold are only tested.
- Whatever an inhabitant goes on is either in sight in that century or among the tales that their
  people hold. They don't overlook a stone in sight that they're asked about. Asked about a stone, a
  room or a trace, they go on all their tales about it, and no others. A room's include the tales
  that a stone in sight there was moved. Asked about the people, they go on every tale that they hold
  from another people. What they then say is only tested.
- Asked about a stone, inhabitants look at no other stone. Asked about a room or a trace, they look at
  no other room.
- Asked about a keepsake, inhabitants go on its tale if they hold it, on its look unless it's buried,
  and on nothing else except where it was found, which only its finders know, while they keep it.
- Asked about one people, inhabitants go on every tale from them that isn't a legend, on legends from
  them only if there's no such tale, and on no other tales. The chief room that they pick is one that
  those tales give. That its use is the chief one, and the wording, are only tested.
- When tenants choose rooms, each meets its use's need and has only one use, and a use goes without
  only if every room that would suit it is taken. Each room still meets that need in the year when a
  visitor sees it. What a need asks of a room is only tested.
- No room that's open to the sky has soot overhead. Which other traces survive is only tested.

**The visit**
- However a visitor wanders, the history is the one that its seed grows, and that depends on nothing
  but the seed. Only planting moves the seed, and it keeps the room and the century. Only a step in
  time changes the century. That each answer is drawn from the right century is only tested.
- A question that's taken to be about a people leaves the visitor in the same room. Which questions are
  taken so is only tested.
- Reading a command never crashes, and a line means leaving just when its only word is `quit`, `q` or
  `exit`. Short of a crash or lost output, a visit ends only then, or when the input ends or can't be
  read. Splitting a line into words, without its punctuation and words such as "the", is only tested.

## What's only tested
There are just 54 histories, and the tests check these in every century of all of them:
- The plan's supports, and what each use needs of a room, agree with separately written versions.
- Every event's recorded cause was there at the time: the roots in that room, the earthquake in that
  year, the stone that had been underneath, the people who lived here.
- The stones tell just what befell each stone, each room, the fig and the people, with the right years,
  names, first causes and route of the roots, and nothing from the future.
- Asked about one people, the stones give just the lines of `ask temple` that name them, in order, up to
  this year. Before their coming, `ask` and `hear` give nothing away, and `ages` begins at it.
- Walking through the rooms shows each stone once, as standing, fallen, reused or buried. Examining one
  shows its figure and each of its inscriptions.
- The same disasters come in the same years, and stumps grow again.
- No people comes twice. Tenants flee if they lose their chief room, and else stay their time, or until
  the antiquaries come. The chronicle accounts for who is here, and for each room that they use.
- A tale that's read says what is cut on its stone, and readers miss none. A tale of a collapse is begun
  by the people who were there, blames what caused it, and is kept while anyone lives here.
- Asked about the people, inhabitants name just those earlier peoples of whom they hold a tale that
  isn't a legend, each once and with grounds. No other answer of theirs names one that they leave out.
  Whoever can read an inscription can name the earlier people who cut it.
- Tenants give their own name, chief room and keepsake. Of an earlier people they give each just if a
  tale does, and never tie a legend to a name. The visitor is told which room a bearing means.
- Until it's a legend, a tale that a stone was moved says only that its movers shifted it from where
  they found it, and the chronicle shows that they did.
- Nobody guesses a room's past from a stone that they say was moved, or explains a trace that isn't
  there in their century.
- Inhabitants never name a people, a room's former use or a carving's true meaning that hasn't come
  down to them. The rest of their wording is tested by examples.
- Just what the rules say befalls each keepsake, by a separate model that goes a year at a time. `finds`,
  `look`, `examine` and `ask` give its place, its wear and its story so far.
- A keepsake's tale is held from its owners' first century until an empty one, and is never inscribed.
  Inhabitants give its name, owners or use only by that tale, and only its finders say where it was.
- Each seed grows a different history. The comparison that `plant` prints is right for every pair.
- A question finds each room by its name, use or bearing, each stone by its seat or job, and each people
  by its name or last word. The tenants answer one that's put to them by name.
- Every question about every stone, keepsake, people and room gets an answer from the built program.

Generated walks are compared with a plain model of the visitor's seed, century and room. The drawings
and the reading of commands are tested by examples and generated input.
