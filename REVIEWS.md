# Reviews

## 2027-01-07, at 178d66e
**No bug found.**

### For the owner to decide
I saw each of these in the built program. None is a clear breach of a rule, but each could hurt.

1. **A new WAV can be left beside an old envelope, which may name the other cube.** The WAV doesn't
   hold its race's number, so friends can't tell that the two don't belong together.
   - The envelope fails after the sound, which NOTES.md allows. With race 1 in bet.wav and bet.txt,
     I sent race 2 to bet.wav through a pipe, with a file size limit standing in for a full disk.
     It exited with 1, and bet.txt still said that Chip wins, though Berg wins race 2. The error
     names bet.txt, but doesn't say that the sound was replaced.
   - Two runs save to the same names at once. With `-s 1` and `-s 2`, both with
     `-c 8 -t 200 -o bet.wav --envelope bet.txt`, 28 of 60 tries left one's WAV and the other's
     envelope, with no warning.
2. **A race that fails late never gives its number.** If the envelope fails after the sound, or the
   player quits early, as in `Chip Berg -o /dev/stdout --envelope bet.txt | head -c 1000000`, there's
   no printout and no new envelope. Without `--seed`, a race that was saved or partly heard then has
   no result to open, and can't be run again. Should the error give the number?
3. **`--out /dev/fd/3` overwrites an ordinary file in place.** NOTES.md says that an ordinary file is
   replaced whole or not at all, and `--envelope` refuses such a name. After `echo old > s.wav`,
   `(ulimit -f 100; derby Chip Berg -o /dev/fd/3 3>>s.wav)` exits with 1, and leaves 102,400 bytes of
   a WAV in place of the old file. A run that succeeds wipes the old file too, despite the `>>`.
   Should that name be refused, or be an exception to the rule?

### What I tried
- **Envelopes.** In 85 races with no number chosen, of every size, with and without form and with
  odd names, the envelope and the WAV were byte for byte those of a second run with that number.
  `--no-spoilers` printed no lead and no winner.
- **Places to save.** Links (chained, dangling, looping, and between the two files), folders, pipes,
  descriptors, closed and full streams, names of 255 and 256 bytes, broken UTF-8, writes cut short,
  a kill while waiting for a player, and an envelope that became a folder during the run. I had no
  real full disk, and ran as root, so no permission was ever denied.
- **The command line.** Missing, empty and repeated values, an option in place of a file's name, the
  largest race number, and cubes' names of 100,000 bytes. The largest race on form took 1.7 s.
- **The chances.** In 32,000 races over six sizes, no 100% was ever wrong, and races that went alike
  showed the same chances. The wins fit the chances, apart from one group that was 3 points out
  (8 corridors, `boards,stairs`). That was luck: over races 0 to 999,999 of that size and form, a
  drip is lost 33.4% of the time, a splash 16.7% and a puddle never.
- **The sound.** test/listen.py heard the printed winner and rumbles in 34 more races, of every size.

### What's called proved
In a scratch copy, `stet prove` still passed with three slips at once: tempos under 140 ignored, one
tune for every name, and each chance printed beside the wrong cube. Tests caught the first two, and
stopped there. README.md now says that those three things are only tested.

## 2027-01-07, a second look, at f39c964
**No bug found.** The three questions above are still open.

### For the owner to decide
I saw each of these in the built program. The first two could spoil a bet.

1. **A race that's piped to a player prints its winner before the bucket rings.** NOTES.md allows
   "a few seconds before the player gets to the end", but the file goes on for 5 to 6 s after the
   finish, so those seconds take in the finish itself. I read `Chip Berg -s 7 --out /dev/stdout` at
   playing speed, in place of README.md's `aplay`. "Chip wins" was printed at 59.0 s, and Chip rang
   the bucket at 59.8 s. It came 0.5 to 0.8 s before the ring in all six races that I tried, and a
   player with a buffer of its own would make it earlier. Through a named pipe, it came 4.8 s or more
   after the ring. SPEC.md has the result "printed afterward". Should it wait for the ring, or should
   README.md's example use `--no-spoilers`?
2. **The WAV's exact size gives the winner away,** to a friend who has seen earlier races with the
   same options. It takes neither the program nor the race's number, which README.md warns about.
   With `Chip Berg -c 8 --form tile+boards,carpet+stairs`, the file has 6,714,912 bytes if Chip wins
   (`-s 2`) and 6,707,276 if Berg does (`-s 0`). 400 such races had no other size. At the default size
   with no form, the sizes of 200 races picked the winner in 97% of the next 200, and the length in
   whole seconds picked it in 57%. Is that fine among friends too?
3. **`IŞIK` can race `Işık`, and `İpek` can race `ipek`.** In Turkish those differ only in case, which
   NOTES.md rules out, but Unicode's default rules tell them apart. It does little harm, since the
   last line gives the winner's ear.

### What I tried
- **The samples.** For 340 races of every size, at tempos from 60 to 200 and half of them on form, I
  worked out from the printout when each knock was due, and measured the WAV there. Each corridor's
  second bar came on time, so the tempo and the 40% quickening are right. At all 5,440 doorways the
  printed leader's flourish was the louder and had the extra note, at the melted pitch. A rival played
  about half as hard, each rumble filled both ears, and the printed winner rang over three times as hard.
- **Earlier versions.** In 136 races, the WAV and all but the first line of the printout were byte for
  byte those of fd3853f, or on form those of b0f9e59. README.md's examples are what the program prints.
- **Slow players.** The longest race arrived whole at playing speed, after a pause of five minutes, and
  with the program stopped and resumed. I used standard output, a non-blocking pipe, a named pipe and a
  pipe on another descriptor. A named pipe also waited five minutes for its player.
- **Signals.** Of 600 runs that were sent Ctrl-C, TERM, HUP or KILL at a random moment, none left part
  of a WAV or an envelope under its name, or printed a result too soon. Nine left the new WAV beside
  the old envelope, which is a third way into the first review's question 1. Nineteen left a hidden
  `.saving~` file.
- **Denied permissions,** which the first review couldn't try. With root's right to ignore file modes
  dropped, I tried read-only, write-only and closed files and folders. Each refusal exited with 1,
  named the file and kept the old one, and a refused envelope saved no sound. I also tried a deleted
  working folder and too few descriptors, but no real full disk.
- **Names and options.** 46 pairs of names, in many scripts or like the printout's own words, and
  options that were joined, shortened or after `--`. Over all 714 sizes and forms, the best opening
  chance is 93%, so `--no-spoilers` never prints a certainty.
