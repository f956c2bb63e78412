# Reviews

## 2027-01-07, at 178d66e
**No bug found.**

### For the owner to decide
I saw each of these in the built program. None is a clear breach of a rule, but each could hurt.

1. **A new WAV can be left beside an old envelope, which may name the other cube.** The WAV doesn't
   hold its race's number, so friends can't tell that the two don't belong together.
   - The envelope fails after the sound, which NOTES.md allows. With race 1 in bet.wav and bet.txt,
     I sent race 2 to bet.wav through a pipe, with a file size limit standing in for a full disk.
     It exited with 1, and bet.txt still said that Chip wins, though Berg wins race 2. The error
     names bet.txt, but doesn't say that the sound was replaced.
   - Two runs save to the same names at once. With `-s 1` and `-s 2`, both with
     `-c 8 -t 200 -o bet.wav --envelope bet.txt`, 28 of 60 tries left one's WAV and the other's
     envelope, with no warning.
2. **A race that fails late never gives its number.** If the envelope fails after the sound, or the
   player quits early, as in `Chip Berg -o /dev/stdout --envelope bet.txt | head -c 1000000`, there's
   no printout and no new envelope. Without `--seed`, a race that was saved or partly heard then has
   no result to open, and can't be run again. Should the error give the number?
3. **`--out /dev/fd/3` overwrites an ordinary file in place.** NOTES.md says that an ordinary file is
   replaced whole or not at all, and `--envelope` refuses such a name. After `echo old > s.wav`,
   `(ulimit -f 100; derby Chip Berg -o /dev/fd/3 3>>s.wav)` exits with 1, and leaves 102,400 bytes of
   a WAV in place of the old file. A run that succeeds wipes the old file too, despite the `>>`.
   Should that name be refused, or be an exception to the rule?

### What I tried
- **Envelopes.** In 85 races with no number chosen, of every size, with and without form and with
  odd names, the envelope and the WAV were byte for byte those of a second run with that number.
  `--no-spoilers` printed no lead and no winner.
- **Places to save.** Links (chained, dangling, looping, and between the two files), folders, pipes,
  descriptors, closed and full streams, names of 255 and 256 bytes, broken UTF-8, writes cut short,
  a kill while waiting for a player, and an envelope that became a folder during the run. I had no
  real full disk, and ran as root, so no permission was ever denied.
- **The command line.** Missing, empty and repeated values, an option in place of a file's name, the
  largest race number, and cubes' names of 100,000 bytes. The largest race on form took 1.7 s.
- **The chances.** In 32,000 races over six sizes, no 100% was ever wrong, and races that went alike
  showed the same chances. The wins fit the chances, apart from one group that was 3 points out
  (8 corridors, `boards,stairs`). That was luck: over races 0 to 999,999 of that size and form, a
  drip is lost 33.4% of the time, a splash 16.7% and a puddle never.
- **The sound.** test/listen.py heard the printed winner and rumbles in 34 more races, of every size.

### What's called proved
In a scratch copy, `stet prove` still passed with three slips at once: tempos under 140 ignored, one
tune for every name, and each chance printed beside the wrong cube. Tests caught the first two, and
stopped there. README.md now says that those three things are only tested.
