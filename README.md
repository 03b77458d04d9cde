# The Fig and the Temple

This is a terminal program for people who love ruins. You walk through an invented temple in any
century, and ask its stones how roots, collapses and new tenants made the rooms what they are.

The temple has nine rooms and 54 stones, each known by its carving, such as the heron. A fig seed falls
in one joint, and a thousand years follow from it. Move the seed, and you get another history. Most
tenants bring a keepsake, such as a gong or a helmet, for later ages to puzzle over. The stones tell what
really happened. The inhabitants have only what they can see and the tales that have reached them, so they
are often wrong.

## How to run it

    stet build
    tmp/main

You start in the Hall, in year 600, when a company of players lives in the temple. Type one command on each
line. Here is the start of a visit, after the welcome. The `>` marks what you type.

    > ask doorstep
    The cloud answers. "I was cut to be the west roof slab of the Sanctum. They
    told me that the cloud is carved life size, as it was first seen."
      417  Roots pried the jar loose in the Sanctum. I was resting on it, and I
           fell. Those roots came from the seed in the Hall, by way of the
           Dormitory and the Library.
      480  The beekeepers made me a bench in the Sanctum.
      580  The players took me from the Sanctum, to be a doorstep in the Hall.
      597  The players cut words into me.
    "So I am a doorstep in the Hall, and still the cloud."

    > hear doorstep
    An actor in half a costume says: "The dyers used to say that the cloud is the
    name of a shade that nobody can mix now. But we say that the cloud is scenery,
    and was let down on a rope. We shifted it from where we found it."
      Can see:     the cloud and writing.
      Handed down: hearsay from the dyers and their own tradition.

    > hear holes
    An actor in half a costume says: "Those holes are where the gold was fixed
    on."
      Can see:     a row of peg holes.
      Handed down: nothing about it.

    > ask holes
    The stones remember. "That is from when the dyers had their drying yard here."

These are the commands:

| Command | What it does |
|-|-|
| `look`, `map` | Shows this room, or the whole temple from above |
| `finds` | Lists the keepsakes that tenants have brought by this year, and where each is now |
| `north`, `go library` | Walks through a door, or to any room |
| `later`, `earlier`, `century 4`, `year 400` | Steps between centuries, from year 0 to year 1000 |
| `examine heron` | Looks closely at a stone, a doorstep, a keepsake, a trace such as soot, the fig, the people or the temple |
| `ask`, `ask heron` | The stones tell what really happened to this room, or to any of those |
| `hear`, `hear heron` | An inhabitant explains it, and you see what they had to go on |
| `ages`, `ages heron` | Every age explains it in turn |
| `ask soldiers`, `hear nuns`, `ages Rain Priests` | Tells of one people: all that they did here, or what inhabitants know of them |
| `plant heron`, `plant kitchen` | Moves the first seed, and compares the new history with the last |
| `help`, `quit` | Lists the commands, or ends the visit |

You can also use your own words, as in `ask the actor about the gate's doorstep`. But a line is read by
its key words, so a long one can be mistaken, with no warning. For example,
`plant heron to see what happens to the hall` plants in the Hall, and not by the heron. The short forms
above are the sure ones. NOTES.md has the finer rules.

## What is proved, and what is only tested

`stet prove --thorough` checks the proofs, and `stet test --thorough --scripts` runs the tests. There are
just 54 histories, one for each stone, and many of the tests go through every century of them all.

SPEC.md sets three rules.

1. **Every stone is in exactly one place in each century, and keeps its carvings when moved.** This is
   proved, for later inscriptions too. That a stone is never put where another already stands or serves is
   checked on every move.
2. **Nothing stays standing without support.** It is proved that each standing stone has all the stones
   that the temple's plan puts under it, or is gripped by a living trunk. It is also proved that moving one
   stone brings down only those that have lost their support. That the plan names the right supports is
   only tested.
3. **Inhabitants explain the ruin only from what survives in their time or has been handed down.** It is
   proved that they go on nothing but what is in sight, their people's tales, and where they found a keepsake
   that they still keep. It is also proved that each tale after year 0 was heard from the people of the
   century before, read on a stone in sight, or begun about an event of that century or a carving in sight.
   No tale passes by mouth through a time when nobody lived here. The words that they make of all this are
   only tested.

These are proved as well:
- Each room that tenants use has what that use needs, such as a whole roof or daylight, and no room is
  chosen for two uses. What counts as meeting a need is only tested.
- From its owners' first century onward, each keepsake is in exactly one place, and it changes room only
  when tenants find it. Which ones they find, and when one is buried, are only tested.
- However you wander, the history depends on nothing but the seed. Only planting moves the seed, and it
  leaves you in the same room and century.
- Short of a crash or lost output, a visit ends only when you leave, or the input ends or can't be read.

The following are only tested:
- A typed line is taken for the right command, and for the right stone, room or people.
- What is printed is right for its century. The stones give the true years and causes, and nothing from
  the future.
- Inhabitants name an earlier people, or a witness, only if a tale gives them the name. A tale that has
  gone by mouth for four centuries becomes a legend, and a speaker never says whose it is. But if you ask
  about a people of whom only legends are left, you do get that people's legends, told of "the old people".
- Each seed grows a different history, and `plant` compares any two correctly.
- Growing a history or answering a question never crashes.
