# Reviews

## 2027-01-08, of ee1856e

### What I tried
- About 257,000 commands through the built program: `examine`, `ask`, `hear` and `ages` for every stone,
  room, trace, keepsake and people, in every century of all 54 histories. I checked the answers against
  each other. Each stone shows once, `ask soldiers` has just the lines of `ask temple`, asking about a
  people walks nowhere, tenants give their own room and keepsake, and `hear people` has every name
  that other answers use. Checking who "saw" each collapse found bug 4.
- The ticket's cases, and some 70 questions and plantings in a visitor's own words, which found the rest.
- Empty input, CRLF, no last newline, bytes that aren't text, lines of 10 MB (5 seconds at worst), the
  program's own output, and 200,000 random lines. None crashed it.

### Bugs, worst first
Each input begins with a new visit: the seed by the ox, the Hall, year 600.

**1. A room's name with "'s" is ignored, and the visitor's own room is used without warning.** A room
goes by its name (NOTES.md), and "the heron's" is understood.

| Input | Right answer | What it did |
|-|-|-|
| `examine the gate's doorstep` | The ox, as for `examine the doorstep of the gate` | Showed the cloud, the Hall's doorstep |
| `hear the library's roof` | The actor on the Library | "This is our theatre. ... The beekeepers saw roots bring down the roof of this room", which is the Hall |
| `plant by the library's east pillar` | The seed by the mouse, as for `plant by the east pillar of the library` | Grew the history of the tiger, in the Hall |

**2. The seed is moved to the place that it was to be taken from.** Input: `move the seed out of the hall
into the library`, or `move the seed in the hall to the library`. It should fall by the owl, since planting
in a room puts it by that room's crown (NOTES.md). It fell by the sun, in the Hall, and that history was
grown. `move the seed by the ox to the heron` said "That is where the seed fell already."

**3. A plain question about a people is answered about something else, depending on where I stand.** Each
of these names one people and nothing else, so by the ticket it should give that people's lines.

| Input | What it did |
|-|-|
| `ask about the time of the soldiers` | Told the Hall's story. After `go gate`, the same line gives the soldiers' nine entries. |
| `year 100`, `ask what the priests were like` | Gave the answer to `ask people`. In the Gate it's about the Rain Priests. |
| `year 300`, `go gate`, `ask how many years the soldiers stayed` | Gave the answer to `ask people`. |

`ask the stones who the soldiers were` also told the Hall's story, though NOTES.md says that a question
about a people can be put to the stones.

**4. An inhabitant names eyewitnesses that no tale gave.** Input: `plant thunder`, `year 600`, `hear hall`.
The beekeeper says "The players saw an earthquake bring down the roof of this room." It fell in 246, and
the players came in 258. They themselves say that the Rain Priests saw it (year 300). They wrote only "Here
an earthquake brought down the roof", and the nuns who read that and passed it on name no witness (year
500). He should tell of the earthquake without saying that the players saw it, since inhabitants go only by
what survives or was handed down (SPEC.md). It's also said in year 700. I found it in no other history.

**5. `ages` and `examine` take the wrong one of two peoples.** Input: `ages soldiers about dyers`. By
NOTES.md it's about the first people after "about", as it is for `ask` and `hear`. It gave the ages on the
soldiers. Likewise `examine soldiers about players` said "The soldiers aren't here."

### For the owner to decide
These are deliberate, or could be, but may mislead a visitor.

- **Should a speaker match a legend to a name that they don't know?** After `plant scribe`, `year 900`, both
  `hear dyers` and `hear beekeepers` begin "I know of nobody by that name". But the first goes on to the
  old people's dye house and pestle, and the second to their smoker. So the speaker picks the right legend
  for each lost name. NOTES.md describes this, but it sits badly with rule 10, and with README.md's "never
  tie a legend to a name". Such an answer comes in 37 histories.
- **Should a wrong chief room show that it came from a moved stone?** After `plant queen`, `year 1000`,
  `hear soldiers` says flatly that their guardroom was in the middle room, and "(That is the Hall.)" seems
  to confirm it. It was the Gate. Only the grounds mention writing, where a room's answer would say "By the
  writing on the queen". A wrong room comes in 17 histories.
- **Should the tenants' name outrank their room's?** `ask about the players' tavern` lists every people's
  coming and going, and `examine the players' tavern` describes the players. A test requires this.
- **Should `ask the players' story` be refused?** It gets the hint "Name a stone...", while `ask about the
  players' story` and `ask soldiers' story` are answered.
- **Should a room that isn't recognized be refused?** `ask the northeast room` tells of the room that I'm
  in, while `ask the north east room` finds the Treasury.
- **Should the stories of a room and of the fig have every stone that the fig caught?** After `plant jar`,
  `year 700`, the Kitchen's last slab has hung in the fig's grip since 614, but `ask kitchen` leaves that
  out. After `plant cat`, `year 700`, `ask fig` leaves out that it held up the lotus in 644. Each stone
  tells it when asked.
