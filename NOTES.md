# Notes

## Open questions
- **Should the sound be able to go straight to a player?** Today `--out` is for files. A named pipe
  is refused, and with `/dev/stdout` the printout lands on the end of the sound, unseen. The sound
  could go down the pipe, and the printout to standard error.

## Rules that must always hold
1. The winner I hear is the winner that's printed, and there is never a dead heat.
2. Both cubes run each corridor exactly once.
3. The corridors change order only on a rumble, and every rumble changes the order.
4. Each corridor has a rhythm of its own, and keeps it wherever it lands.
5. Each cube stays in its own ear, and the one that clinks first at a doorway is in the lead.
6. The cubes only ever get smaller, higher and quicker.
7. The bet is fair: neither ear nor name has the edge.
8. A race's number and the hotel's size always give the same race, in later versions too. The first
   line gives both, so it's all that I need to run that race again.

## Other rules
- The corridors "still ahead" are those that neither cube has entered. There is one hotel, so both
  cubes run the same route, one echoing the other.
- The pattern to learn is the opening cycle of floors (tile, carpet, boards, stairs), which the
  first rumble breaks.
- The first rumble comes after the sixth corridor, and then one after every third, while at least
  two are ahead. Both cubes wait it out in the doorway.
- The corridor after a rumble is never the expected one, and has another floor if any is left.
- A hotel of a given size always has the same corridors. The race's number picks their order.
- A lead is one, two or three eighth notes, printed as a drip, a splash or a puddle. At each doorway
  it's lost one time in three, four or five.
- Names and tempo have no effect on the route or the result.
- Names are trimmed. They can't be blank, hold control characters, or differ only in case.
  Invisible characters, such as a zero-width space, don't make a name or tell two apart, except in
  the flags of England, Scotland and Wales.
- Joined emoji count as the same name as their parts, so a polar bear can't race a bear followed by
  a snowflake. Letters that only look alike, such as a Latin and a Cyrillic C, count as different.
- All gaps between a name's words count as the same gap, and an accent alone isn't a name.
- The sound is 16-bit stereo at 44,100 Hz, and peaks 1 dB below full scale.
- A wrong command line exits with 2. If the file can't be saved, it exits with 1 and prints no result.
