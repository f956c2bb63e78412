# Notes

## Rules that must always hold
1. The winner I hear is the winner that's printed, and there is never a dead heat.
2. Both cubes run each corridor exactly once.
3. The corridors change order only on a rumble, and every rumble changes the order.
4. Each corridor has a rhythm of its own, and keeps it wherever it lands.
5. Each cube stays in its own ear, and the one that clinks first at a doorway is in the lead.
6. The cubes only ever get smaller, higher and quicker.
7. Names and tempo have no effect on the route or the result, and neither ear has an edge. Only the
   floors give one, and only on form, so swapping the cubes' floors swaps their opening chances.
8. A race's number, the hotel's size and any form always give the same race, in later versions too.
   The first line gives them all, so it's all that I need to run that race again.
9. Wherever the sound goes, it's exactly the WAV, with none of the printout in it.
10. No result is printed until all of the sound has been written, and at playing speed I hear the
    winner before I read it.
11. The chances are exact, and give away nothing that I haven't heard yet. Two races of one size and
    form that go alike up to a doorway show the same chances up to there.
12. The envelope tells the race that this run made, also when I didn't choose its number.
13. A WAV's size tells nothing about how its race goes, and with `--no-spoilers`, nor does anything
    on my screen.
14. An ordinary file, whether it's the sound or an envelope, is replaced whole or not at all, unless
    I've sent standard output there myself.

## Other rules
### The race
- There is one hotel, so both cubes run the same route. The race's number picks its order.
- The first rumble comes after the sixth corridor, and breaks the opening cycle of floors. Then one
  comes after every third, while at least two are ahead.
- The corridors "still ahead" are those that neither cube has entered. The one after a rumble is
  never the expected one, and has another floor if any is left.
- A lead is one, two or three eighth notes, printed as a drip, a splash or a puddle. Without form,
  it's lost at each doorway one time in three, four or five.

### The sound
- The sound is 16-bit stereo at 44,100 Hz, and peaks 1 dB below full scale.
- It ends 8.5 s after the latest ring that the hotel's size and the tempo allow, with form or
  without. That covers a pipe of 1 MiB, which is the most that Linux usually allows, the two seconds
  before the printout, and half a second that the player has read ahead.

### The command line
- A wrong command line exits with 2, and that includes `--out -` and `--envelope -`.
- If an option is given twice, the last counts. `--form` takes no capitals or spaces.
- Names are trimmed. They can't be blank, hold control characters, or differ only in case. Case goes
  by Unicode's default rules, so `IŞIK` may race `Işık`.
- Invisible characters, such as a zero-width space, don't make a name or tell two apart, except in
  the flags of England, Scotland and Wales. All gaps between a name's words count as the same gap,
  and an accent alone isn't a name.
- Joined emoji count as the same name as their parts, so a polar bear can't race a bear followed by
  a snowflake. Letters that only look alike, such as a Latin and a Cyrillic C, count as different.

### Saving
- `Saved as` and `Sealed in` are one line each, with no quotes. A control character in the file's
  name is shown as in an error message, such as `\x0a`, and so are line separators, direction marks
  and bytes that aren't UTF-8. The file is saved under the name as given.
- Only `/dev/stdout` and `/dev/fd/1` send the sound to standard output. Any other name that leads
  there is refused with 1, such as a link, or derby.wav itself after `> derby.wav`.
- Those two are refused with 1 if standard error goes to the same place, as it does after `2>&1` or
  when both are on a terminal. The sound and the printout may both go to /dev/null.
- `--out` refuses an existing file that's named through a folder's descriptor, as in
  `/dev/fd/4/bet.wav`, or that's in /dev outside /dev/shm, since it would be overwritten in place.
- A named pipe waits for its player. Sound counts as written once a pipe has taken it, and the
  program never waits for the clock.
- `--envelope` follows a link to an ordinary file. It refuses a descriptor's name, such as
  `/dev/fd/3`, and any name for the place where standard output or standard error goes.

### Errors
- If the sound can't all be written, the command exits with 1 and leaves an old envelope alone.
- An envelope that can't be saved is refused before any sound is written, where that can be seen. If
  it shows only afterward, as when the disk fills up or both were to be the same new file, the new
  sound stays. The error then warns of an old envelope, even if there's none, and wherever the sound
  went.
- An error about the sound ends with `That was race …` even if none was written, as for a missing
  folder or a descriptor's name. Two kinds of refusal are one line without it: an `--out` that the
  printout would go to as well, and an envelope that's refused before the sound.
- If the printout can't be written, the exit status isn't 0, though the sound is whole.
