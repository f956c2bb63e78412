# Notes

## Open questions
- **Which corridors are "still ahead" when one cube leads?** We take it to mean those that neither
  cube has entered. There is one hotel, so both cubes run the same route, one echoing the other.
- **What pattern is there to learn, if each corridor is run only once?** The hotel opens with its
  floors in a cycle (tile, carpet, boards, stairs), and the first rumble breaks that cycle.

## Rules that must always hold
1. The winner I hear is the winner that's printed, and there is never a dead heat.
2. Both cubes run each corridor exactly once.
3. The corridors change order only on a rumble, and every rumble changes the order.
4. Each corridor has a rhythm of its own, and keeps it wherever it lands.
5. Each cube stays in its own ear, and the one that clinks first at a doorway is in the lead.
6. The cubes only ever get smaller, higher and quicker.
7. The bet is fair: neither ear nor name has the edge.
