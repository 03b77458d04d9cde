# The Fig and the Temple

Walk through a ruin in any century, and ask its stones how roots, collapses and new tenants made the
rooms what they are. The temple has nine rooms and 54 carved stones. A fig seed falls in one joint,
and a thousand years follow from it. Move the seed, and you get another history.

    stet build
    tmp/main

Type one command on each line:

| Command | What it does |
|-|-|
| `look`, `map` | Shows this room, or the whole temple from above |
| `north`, `go library` | Walks through a door, or to any room |
| `later`, `earlier`, `century 4`, `year 400` | Steps between centuries, from year 0 to year 1000 |
| `examine heron` | Looks closely at a stone, a doorstep, a trace, the fig, the people or the temple |
| `ask`, `ask heron` | The stones tell what really happened to this room, or to any of those |
| `hear`, `hear heron` | An inhabitant explains it, and you see what they had to go on |
| `ages`, `ages heron` | Every age explains it in turn |
| `plant heron`, `plant kitchen` | Moves the first seed, and compares the new history with the last |
| `help`, `quit` | |

You start in the Hall, in year 600. Here's part of a first visit:

    > ask doorstep
    The cloud answers. "I was cut to be the west roof slab of the Sanctum. They
    told me that the cloud is carved life size, as it was first seen."
      417  Roots pried the jar loose in the Sanctum. I was resting on it, and I
           fell. Those roots came from the seed in the Hall, by way of the
           Dormitory and the Library.
    ...
    > year 900
    > hear cloud
    A girl with a kid under each arm says: "The cloud fell off the sky, and the
    giants kept it. It was carved to be a doorstep. See how well it fits. The
    little marks on it are worm tracks."
      Can see:     the cloud and writing.
      Handed down: nothing about it.

## What's proved
- Each of the 54 stones is in exactly one place, and no two share a place in the structure or a job,
  such as being a room's doorstep. That a stone is moved only to a free place is checked on every move.
- No change to the ruin takes away a stone's figure or any inscription on it.
- Every standing stone has all the stones that the plan puts under it, or is gripped by a living
  trunk. When a stone is moved or the fig changes, no other stone moves unless it has lost its
  support, and then it drops in its own room.
- Whatever an inhabitant goes on is either in sight in that century or among the tales that their
  people hold. They overlook neither a stone in sight that they're asked about, nor a tale about it.
  Asked about the people, they go on every tale that they hold from another people. Which names they
  then say is only tested.
- Passing tales on by mouth adds none, and none is passed to or from a time when nobody lived here.
  Whatever is read is cut on a stone that's neither buried nor face down, and is read by people who
  can write.
- When tenants choose rooms, each meets its use's need and has only one use, and a use goes without
  only if every room that would suit it is taken.

## What's only tested
There are just 54 histories, and the tests check these in every century of all of them:
- The plan's supports, and what each use needs of a room, agree with separately written versions.
- Walking through the rooms shows each stone once, and the chronicle that the stones tell from
  accounts for every move.
- Every tale was heard, read, or begun by people who were there. Whoever can read an inscription can
  name the earlier people who cut it.
- Asked about the people, inhabitants name just those earlier peoples of whom they hold a tale that
  isn't a legend, each once and with grounds. No other answer of theirs names one that they leave out.
- Until it's a legend, a tale that a stone was moved says only that its movers shifted it from where
  they found it, and the chronicle shows that they did.
- Inhabitants never name a people, a room's former use or a carving's true meaning that hasn't come
  down to them. The rest of their wording is tested by examples.
- Each seed grows a different history, and always the same one.
- Every question about every stone and room gets an answer from the built program.

The drawings, the stones' wording and the reading of commands are tested by examples and generated input.
