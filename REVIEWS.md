# Reviews
Bugs 1 to 6 and 10 below have since been fixed. Bugs 7, 8, 9 and 11 are open, and come under the limit
that README.md gives for long lines. The owner has left all of the questions as built.

## 2027-01-08, of ee1856e

### What I tried
- About 257,000 commands through the built program: `examine`, `ask`, `hear` and `ages` for every stone,
  room, trace, keepsake and people, in every century of all 54 histories. I checked the answers against
  each other. Each stone shows once, `ask soldiers` has just the lines of `ask temple`, asking about a
  people walks nowhere, tenants give their own room and keepsake, and `hear people` has every name
  that other answers use. Checking who "saw" each collapse found bug 4.
- The ticket's cases, and some 70 questions and plantings in a visitor's own words, which found the rest.
- Empty input, CRLF, no last newline, bytes that aren't text, lines of 10 MB (5 seconds at worst), the
  program's own output, and 200,000 random lines. None crashed it.

### Bugs, worst first
Each input begins with a new visit: the seed by the ox, the Hall, year 600.

**1. A room's name with "'s" is ignored, and the visitor's own room is used without warning.** A room
goes by its name (NOTES.md), and "the heron's" is understood.

| Input | Right answer | What it did |
|-|-|-|
| `examine the gate's doorstep` | The ox, as for `examine the doorstep of the gate` | Showed the cloud, the Hall's doorstep |
| `hear the library's roof` | The actor on the Library | "This is our theatre. ... The beekeepers saw roots bring down the roof of this room", which is the Hall |
| `plant by the library's east pillar` | The seed by the mouse, as for `plant by the east pillar of the library` | Grew the history of the tiger, in the Hall |

**2. The seed is moved to the place that it was to be taken from.** Input: `move the seed out of the hall
into the library`, or `move the seed in the hall to the library`. It should fall by the owl, since planting
in a room puts it by that room's crown (NOTES.md). It fell by the sun, in the Hall, and that history was
grown. `move the seed by the ox to the heron` said "That is where the seed fell already."

**3. A plain question about a people is answered about something else, depending on where I stand.** Each
of these names one people and nothing else, so by the ticket it should give that people's lines.

| Input | What it did |
|-|-|
| `ask about the time of the soldiers` | Told the Hall's story. After `go gate`, the same line gives the soldiers' nine entries. |
| `year 100`, `ask what the priests were like` | Gave the answer to `ask people`. In the Gate it's about the Rain Priests. |
| `year 300`, `go gate`, `ask how many years the soldiers stayed` | Gave the answer to `ask people`. |

`ask the stones who the soldiers were` also told the Hall's story, though NOTES.md says that a question
about a people can be put to the stones.

**4. An inhabitant names eyewitnesses that no tale gave.** Input: `plant thunder`, `year 600`, `hear hall`.
The beekeeper says "The players saw an earthquake bring down the roof of this room." It fell in 246, and
the players came in 258. They themselves say that the Rain Priests saw it (year 300). They wrote only "Here
an earthquake brought down the roof", and the nuns who read that and passed it on name no witness (year
500). He should tell of the earthquake without saying that the players saw it, since inhabitants go only by
what survives or was handed down (SPEC.md). It's also said in year 700. I found it in no other history.

**5. `ages` and `examine` take the wrong one of two peoples.** Input: `ages soldiers about dyers`. By
NOTES.md it's about the first people after "about", as it is for `ask` and `hear`. It gave the ages on the
soldiers. Likewise `examine soldiers about players` said "The soldiers aren't here."

### For the owner to decide
These are deliberate, or could be, but may mislead a visitor.

- **Should a speaker match a legend to a name that they don't know?** After `plant scribe`, `year 900`, both
  `hear dyers` and `hear beekeepers` begin "I know of nobody by that name". But the first goes on to the
  old people's dye house and pestle, and the second to their smoker. So the speaker picks the right legend
  for each lost name. NOTES.md describes this, but it sits badly with rule 10, and with README.md's "never
  tie a legend to a name". Such an answer comes in 37 histories.
- **Should a wrong chief room show that it came from a moved stone?** After `plant queen`, `year 1000`,
  `hear soldiers` says flatly that their guardroom was in the middle room, and "(That is the Hall.)" seems
  to confirm it. It was the Gate. Only the grounds mention writing, where a room's answer would say "By the
  writing on the queen". A wrong room comes in 17 histories.
- **Should the tenants' name outrank their room's?** `ask about the players' tavern` lists every people's
  coming and going, and `examine the players' tavern` describes the players. A test requires this.
- **Should `ask the players' story` be refused?** It gets the hint "Name a stone...", while `ask about the
  players' story` and `ask soldiers' story` are answered.
- **Should a room that isn't recognized be refused?** `ask the northeast room` tells of the room that I'm
  in, while `ask the north east room` finds the Treasury.
- **Should the stories of a room and of the fig have every stone that the fig caught?** After `plant jar`,
  `year 700`, the Kitchen's last slab has hung in the fig's grip since 614, but `ask kitchen` leaves that
  out. After `plant cat`, `year 700`, `ask fig` leaves out that it held up the lotus in 644. Each stone
  tells it when asked.

## 2027-01-08, second review, of ec1dfe9
The code hasn't changed, so the five bugs above are still open. The numbers go on from them.

### What I tried
- The ticket's "other answers stay as they are": about 230,000 answers, from every century of all 54
  histories, against a build of 2be4fc3. Leaving aside the wording that the ticket mends, none changed.
- What inhabitants say, against the stones and against other centuries: who shifted a stone, who saw the
  tree come up, what a people "used to say", the writing that they cite, and "I never heard which was their
  chief room". Also that traces go only from roofless rooms, and that tenants who leave in their own time
  have successors. All of it held.
- A terminal with Ctrl-D and an arrow key, a caller that waits for each answer, a line sent in halves,
  input that's closed or is a folder, and a full disk. 10,800 plantings took 18 seconds and 15 MB. No fault.
- About 110 lines that address somebody, or use the program's own words or other punctuation. They found
  all the bugs below.

### Bugs, worst first
Each input begins with a new visit: the seed by the ox, the Hall, year 600.

**6. A question that mentions the tenants loses all that comes before a later "about".** The answer is
about something else, with no warning. By the ticket, the tenants "answer what's put to them".

| Input | Right answer | What it did |
|-|-|-|
| `ask the actor what the heron is about` | The actor on the heron, as for `ask the actor what the heron is` | "This is our theatre. ...", which is the Hall |
| `ask the actor what the inscription is about` | As for `hear inscription` | The same speech on the Hall |
| `ask the actor how the library came about` | The actor on the Library | The same again, so the Library seems to be the theatre |
| `ask the players in the gate about the doorstep` | The actor on the ox, the Gate's doorstep | The actor on the cloud, the Hall's |
| `ask the stones what the players did about the fig` | The stones' story, as with "did to the fig" | The actor answered |

**7. One people's inscription is asked for, and another's is shown.** Input: `examine the Rain Priests'
inscription`. It should show the dove, which is in sight in this room and has their words of year 0. It
showed the cloud, which has only the players'. `examine the soldiers' inscription` also showed the cloud,
where it should show the ox or find none in the Hall. `hear the writing of the rain priests` explained the
cloud too, and nothing in that answer shows the mistake.

**8. "In the middle of the room" is taken for the Hall.** Input: `go gate`, `examine the hearthstone in the
middle of the room`. It should show the drum, since the line names no other room. It said "You find no
hearthstone in the Hall in this century." From the Gate, `ask about the hollow in the middle of the room`
walked me to the Hall and told of the hollow there. From the Tower, `examine the pillar on the west of the
room` walked me to the Dormitory.

**9. Some questions that are put to the present speaker aren't answered.** By NOTES.md, a question that's
put to the tenants by name is answered by them.

| Input | Right answer | What it did |
|-|-|-|
| `year 500`, `ask the old man why the roof fell` | The "old man in a veil" on the Hall, as for `ask the man why the roof fell` | The stones listed every people's coming and going |
| `year 500`, `ask the beekeeper about the fig`, or `year 300`, `ask a soldier about the fig` | The speaker on the fig, as for `ask a dyer about the fig` in year 400 | The stones answered |
| `hear what the actor says of the library`, or `hear the actor on the library` | The actor on the Library, as `hear the actor on the heron` gives the heron | "Before us there were the Rain Priests, ..." |

**10. A name beside a bracket, a colon or a curly apostrophe is ignored, and the visitor's own room is used
without warning.** It's the harm of bug 1, from other input, and it hits stones as well as rooms. Each line
should be understood, or else refused.

| Input | Right answer | What it did |
|-|-|-|
| `plant the seed by the east pillar (library)` | The seed by the mouse, as with ", library" | Grew the history of the tiger, in the Hall |
| `examine gate: doorstep` | The ox | Showed the cloud |
| `examine the heron’s inscription` | The heron, as with a straight apostrophe | Showed the cloud |

**11. Things that the program itself describes are taken for others.** Input: `year 100`, `go treasury`,
which says "It holds seed corn", and then `hear the seed corn`. It should be about the Treasury, as
`examine corn` is. The novice spoke of the fig: "It came without being asked, like rain, so we can't very
well pull it up." In that year's Library, `examine the palm leaf` walked me to a roof slab in the Gate. In
year 700, `examine the pilgrim with leaves in his hair` described the fig, and not the Green Pilgrims.

### For the owner to decide
- **Should the new temple already be worn?** Year 0 is the day that it was finished, but `examine soot in
  the kitchen` says "The soot is as thick as felt. That takes a great many evenings." The Hall's floor has
  its worn hollow too.
- **Should a room's story say that its tenants left?** In year 400, `ask gate` has the soldiers move in and
  furnish it, and then ends "So the Gate is roofed, and is left to itself." Their leaving in 357 isn't there.
  In year 300, the Kitchen has lost the Rain Priests, and says that "Nothing has happened yet".
- **Should "about" choose between two stones, rooms or keepsakes, as it does between two peoples?** `ask the
  stones of the hall about the library` tells the Hall's story, and `ask the mask about the helmet` the mask's.
- **Should a room go by a former use?** In year 700, the pilgrim says that the players' theatre was in the
  middle room. But in the Gate, `examine the doorstep of the theatre` shows the Gate's own, with no warning.
- **Should `go` take a room's use or bearing, as questions do?** `go tavern` and `go north room` are refused.
