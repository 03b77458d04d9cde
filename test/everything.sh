#!/bin/sh
# Asks the built program, $PROGRAM, every question about every stone, keepsake, people and room, in
# every century of every history.
set -eu

rooms='library sanctum treasury dormitory hall cistern kitchen gate tower'
keepsakes='gong helmet thimble pestle smoker whistle mask lantern flask'
peoples='priests soldiers nuns dyers beekeepers goatherds players smugglers pilgrims antiquaries'

# The program names its own stones: they all stand in year 0.
stones=$(
  { echo 'year 0'; printf 'go %s\n' $rooms; } | "$PROGRAM" | tail -n +25 | tr '\n' ' ' |
    grep -o 'Standing: [^.]*' | grep -o 'the  *[a-z]*' | awk '{ print $2 }' | sort -u
)
test "$(echo "$stones" | wc -l)" -eq 54

for century in 0 1 2 3 4 5 6 7 8 9 10; do
  printf 'century %s\nmap\nfinds\n' "$century"
  for verb in examine ask hear; do
    printf "$verb %s\\n" $stones $keepsakes $peoples $rooms fig people temple
    for room in $rooms; do printf "$verb $room %s\\n" soot wax stain holes tallies hollow; done
  done
done > questions
printf 'ages %s\n' $stones $keepsakes $peoples $rooms fig people temple >> questions

for seed in $stones; do
  echo "plant $seed"
  cat questions
done | { "$PROGRAM"; echo "exit $?"; } | awk '
  length > 78 { print "too wide: " $0; bad = 1 }
  /^(Name a stone|The stones don.t follow)/ { print "not understood: " $0; bad = 1 }
  /^By year 1000/ { histories++ }
  { last = $0 }
  END { if (bad || histories != 54 || last != "exit 0") { print histories, last; exit 1 } }
'
