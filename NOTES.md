# Notes

## Open question
- Should an error about the sound ever warn of an old envelope? A failing disk can report an error
  after the new WAV has taken its name, and `--out /dev/stdout > bet.wav` can be cut short. Either
  leaves an old envelope beside a changed sound. Today that exits with 1 and gives the race, but the
  warning is only for an envelope that fails.

## Rules that must always hold
1. The winner I hear is the winner that's printed, and there is never a dead heat.
2. Both cubes run each corridor exactly once.
3. The corridors change order only on a rumble, and every rumble changes the order.
4. Each corridor has a rhythm of its own, and keeps it wherever it lands.
5. Each cube stays in its own ear, and the one that clinks first at a doorway is in the lead.
6. The cubes only ever get smaller, higher and quicker.
7. Only the floors give an edge, and only on form. Ears, names and tempo give none, so swapping the
   cubes' floors swaps their opening chances.
8. A race's number, the hotel's size and any form always give the same race, in later versions too.
   The first line gives them all, so it's all that I need to run that race again.
9. Wherever the sound goes, it's exactly the WAV, with none of the printout in it.
10. No result is printed until all of the sound has been written.
11. The chances are true, and give away nothing that I haven't heard yet. Two races of one size and
    form that go alike up to a doorway show the same chances up to there.
12. The envelope tells the race that this run made, also when I didn't choose its number.
13. With `--no-spoilers`, nothing on my screen gives the result away.
14. At playing speed, I hear the winner before I read it.
15. A WAV's size tells nothing about how its race goes.
16. An ordinary file is replaced whole or not at all, unless I've sent standard output there myself.

## Other rules
- The corridors "still ahead" are those that neither cube has entered. There is one hotel, so both
  cubes run the same route, one echoing the other.
- The pattern to learn is the opening cycle of floors (tile, carpet, boards, stairs), which the
  first rumble breaks.
- The first rumble comes after the sixth corridor, and then one after every third, while at least
  two are ahead. Both cubes wait it out in the doorway.
- The corridor after a rumble is never the expected one, and has another floor if any is left.
- A hotel of a given size always has the same corridors. The race's number picks their order.
- A lead is one, two or three eighth notes, printed as a drip, a splash or a puddle. Without form,
  it's lost at each doorway one time in three, four or five.
- On form, the route and the rumbles are those of the same number and size without form.
- On form, one cube gains a step going into each corridor: the one whose floor it is, or else the
  winner of a fair toss. After the last doorway, a drip is lost one time in three, a splash one in
  six and a puddle never. An upset wins by a drip.
- On a cube's own floor, its rival plays the rhythm half as hard. Flourishes, skids, the count-in
  and the drum roll keep their strength.
- A chance is exact, for a listener who knows the rules, the size, the form and the race so far. It's
  rounded to a whole percent, halves up, and is 100% only if it's certain. Any chance that rounds to
  50% is `evens`.
- `--form` takes no capitals or spaces. If it's given twice, the last counts, as with any option.
- Names and tempo have no effect on the route or the result.
- Names are trimmed. They can't be blank, hold control characters, or differ only in case.
  Case goes by Unicode's default rules, so `IŞIK` may race `Işık`.
  Invisible characters, such as a zero-width space, don't make a name or tell two apart, except in
  the flags of England, Scotland and Wales.
- Joined emoji count as the same name as their parts, so a polar bear can't race a bear followed by
  a snowflake. Letters that only look alike, such as a Latin and a Cyrillic C, count as different.
- All gaps between a name's words count as the same gap, and an accent alone isn't a name.
- `Saved as` is one line, with no quotes. A control character in the file's name is shown as in an
  error message, such as `\x0a`, and so are line separators, direction marks and bytes that aren't
  UTF-8. The file is saved under the name as given.
- The sound is 16-bit stereo at 44,100 Hz, and peaks 1 dB below full scale.
- A wrong command line exits with 2, and that includes `--out -`. If the sound can't all be written,
  it exits with 1 and prints no result.
- An error about the sound ends with `That was race …` even if none was written, as for a missing
  folder or a descriptor's name. Two kinds of refusal are one line without it: an `--out` that the
  printout would go to as well, and an envelope that's refused before the sound.
- Only `/dev/stdout` and `/dev/fd/1` send the sound to standard output. Any other name that leads
  there is refused with 1, such as a link, or derby.wav itself after `> derby.wav`.
- Those two are refused with 1 if standard error goes to the same place, as it does after `2>&1` or
  when both are on a terminal. The sound and the printout may both go to /dev/null.
- `--out` also refuses an existing file that's named through a folder's descriptor, as in
  `/dev/fd/4/bet.wav`, or that's in /dev outside /dev/shm, since it would be overwritten in place.
- A named pipe waits for its player. Sound counts as written once a pipe has taken it, and the
  program never waits for the clock.
- The sound ends in silence, 8.5 s after the latest ring that the hotel's size and the tempo allow,
  with form or without. That covers a pipe of 1 MiB, which is the most that Linux usually allows, the
  two seconds before the printout, and half a second that the player has read ahead.
- If the printout can't be written, the exit status isn't 0, though the sound is whole.
- An envelope holds exactly what its race prints without `--envelope` and `--no-spoilers`, so it has
  `Saved as` and no `Sealed in`. `Sealed in` shows a file's name as `Saved as` does.
- An envelope is an ordinary file, which is replaced whole or not at all. A link to one is followed.
  A folder, a pipe, a device or a descriptor's name, such as `/dev/null` or `/dev/fd/3`, is refused
  with 1. `--envelope -` exits with 2.
- An envelope is refused with 1 if it's where the sound, standard output or standard error goes,
  under any name.
- The sound is written first, then the envelope, and then the printout. If the sound fails, an old
  envelope is left alone.
- An envelope that can't be saved exits with 1 and gives no printout. That's found out before any
  sound is written, where it can be. If it shows only afterward, as when the disk fills up or both
  were to be the same new file, the new sound stays. The error then warns of an old envelope, even
  if there's none, and wherever the sound went.
- Anyone who has the program and a race's number can look up its route and its result. That's fine
  among friends, so `--no-spoilers` still prints the number.
