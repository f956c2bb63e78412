# Ice Cube Corridor Derby

Name two ice cubes, and this program makes a WAV file of their race through a hotel that keeps
rearranging itself. One cube runs in each ear, so wear headphones. Every sound is a synthesized
knock of ice. Play it to a friend, and take bets before the first cube rings home.

## Running a race
Build the program once, and then give it two names:

    stet release -o out/derby
    out/derby Chip Berg

That saves a new race of about a minute as derby.wav, which any audio player can open. It then
prints who led at each doorway and who won, so add `--no-spoilers` if you'd rather hear that first.

Every race has a number, which you can choose:

    out/derby Chip Berg --seed 60 --corridors 8

    Ice Cube Corridor Derby, race 60, 8 corridors
    Left ear:  Chip
    Right ear: Berg
    Saved as derby.wav

    Lobby (tile)              Chip by a drip
    West Wing (carpet)        Berg by a drip
    Ballroom (boards)         Berg by a puddle
    Service Stairs (stairs)   Berg by a splash
    Kitchen (tile)            Berg by a splash
    East Wing (carpet)        Berg by a drip
      ~ The ice machine rumbles, and the last 2 corridors change order. ~
    Fire Escape (stairs)      Berg by a drip
    Billiard Room (boards)    Berg by a splash

    Chip wins by a drip, in the left ear!

A drip is the narrowest lead, and a puddle is the widest. The first line has all that you need to
run the same race again.

| Option | What it does |
|-|-|
| `-o`, `--out FILE` | It saves the sound to this file, in place of derby.wav. An existing file is replaced. |
| `-c`, `--corridors N` | It sets the hotel's size, from 8 to 24. The default is 15. |
| `-t`, `--tempo N` | It sets the starting beats a minute, from 60 to 200. The default is 140. |
| `-s`, `--seed N` | It runs the race with this number again, given the same `--corridors` and any `--form`. |
| `--form FLOORS` | It gives the left and the right cube one or two floors each to be best on, as in `tile+stairs,boards`, and prints the chances. |
| `--no-spoilers` | It prints the race's number and size, with any form and opening chances, and not its result. |
| `--envelope FILE` | It saves the result as this text file too. An existing file is replaced. |

## What to listen for
- **The cubes introduce themselves.** Each clinks a tune made from its name. The first name is the
  lower voice, in your left ear.
- **Each corridor plays its own bar twice,** and the cube that's behind echoes the leader. Tile
  ticks, carpet thuds, boards knock and stairs tumble, in that order at first.
- **At each doorway, the leader clinks first** and louder, with an extra note on top. Then one cube
  may skid on the spot, and that's how leads are won and lost.
- **The ice machine rumbles** in both ears while the cubes wait in a doorway, and the corridors
  ahead change order.
- **The cubes melt.** By the end they are most of an octave higher, and 40% quicker.
- **The winner rings the bucket** after a drum roll, and takes a bow.

## Betting with an envelope
You can send friends a race, along with its result to open afterward. These examples choose a race
so that you can follow them. For a real bet, leave out `--seed`.

    out/derby Chip Berg --seed 7 --no-spoilers --out bet.wav --envelope bet.txt

    Ice Cube Corridor Derby, race 7, 15 corridors
    Left ear:  Chip
    Right ear: Berg
    Saved as bet.wav
    Sealed in bet.txt

    For the result, open the envelope.

Send both files, take the bets and listen. Then open bet.txt, which holds exactly what the race
prints without `--envelope` and `--no-spoilers`. This one ends:

    Chip wins by a puddle, in the left ear!

All races of one hotel size, tempo and form have WAVs of exactly the same size, since the quicker
ones end with more silence. Someone who looks inside the file can still see where that starts.

**Only bet with people you trust.** The envelope is plain text, and anyone who has the program and a
race's number can look up its route and its result. That's fine among friends.

## Betting on form
Each player picks a different floor for their cube, from tile, carpet, boards and stairs:

    out/derby Chip Berg --seed 9 --form boards,stairs --no-spoilers

    Ice Cube Corridor Derby, race 9, 15 corridors, form boards,stairs
    Left ear:  Chip, best on boards
    Right ear: Berg, best on stairs
    Chances:   Chip 62%
    Saved as derby.wav

    For the result, run this again with --seed 9 in place of --no-spoilers.

This hotel has four corridors of boards and three of stairs, so Chip is the favorite, and a fair bet
is 62 on Chip against 38 on Berg. With `--corridors 13` it's `evens`.

One cube gains a step going into each corridor. On its own floor a cube always does, and on nobody's
it's a fair toss. The leader's gain widens a drip to a splash, and a splash to a puddle, which is
the most. The other cube's gain narrows the lead, or takes a drip for itself. After the last
doorway, a drip is lost one time in three, a splash one time in six, and a puddle never. An upset
wins by a drip.

You can hear whose floor it is, because the rival plays that corridor's rhythm, and nothing else,
half as hard. Without `--no-spoilers`, each doorway's line ends with the chances there:

    Cellar Steps (stairs)     Berg by a puddle (Chip 66%)

A leader who has used up its floors can be the outsider. Here Berg has just run the last of the
stairs, and three of the five corridors that are left are Chip's boards.

A chance is for a listener who knows the rules and has heard the race so far, but can't see the
order ahead. It's rounded to the nearest percent, with halves going up. Whatever rounds to 50% is
`evens`, and only a certainty is 100%.

## Sending a race straight to a player
If you have a player that reads standard input, such as ALSA's `aplay`, you can skip the file:

    out/derby Chip Berg --out /dev/stdout | aplay

The player gets the WAV alone. Once it's all written, the printout goes to standard error. `--out`
can also be a named pipe, or a pipe on another descriptor as in `--out >(aplay)`, and then the
printout stays on standard output.

The sound ends with some silence, so at playing speed the printout comes at least two seconds after
the winner's ring. A player that reads far ahead can still get the result early. To avoid that, use
`--no-spoilers` with `--envelope`.

## When a file can't be saved
The sound is written first, then the envelope, and then the printout. If either file fails, the
command exits with 1 and gives no printout. An error about the sound, or about an envelope after it,
ends with the race, so that you can still run it again:

    out/derby Chip Berg --seed 7 --out missing/bet.wav

    derby: "missing/bet.wav": no such file or folder
    That was race 7, 15 corridors.

An envelope has to be an ordinary file of its own, so it can't be the one that the sound or the
printout goes to. `--out` refuses a descriptor's name that leads to an ordinary file, such as
`/dev/fd/3` or `/dev/stdin`, since a failed save would destroy that file. `/dev/stdout` and
`/dev/fd/1` go wherever you've sent standard output. NOTES.md has the finer rules.

If the envelope fails once the sound has been written, the error's second line warns you:

    The sound is new, but its envelope wasn't saved. Don't send an old one with it.

There are three ways to get a mismatched pair with no warning:
- A run is interrupted.
- Two runs save to the same names at once.
- The sound fails after it has changed the file, since an error about the sound never warns of an
  old envelope. A failing disk can report an error after the new WAV has taken its name, and
  `--out /dev/stdout > bet.wav` can be cut short.

## What's proved, and what's only tested
A race is planned, turned into a list of timed knocks, and then mixed into samples. The proofs about
what you hear stop at that list. Proofs cover every run that finishes, and don't rule out a crash.
`stet prove` checks them, and `stet test --scripts` runs the tests.

These things are proved:
- **Both cubes run each corridor exactly once,** and a hotel of a given size always has the same
  corridors. Their order changes at every rumble and at no other time, and only then does the ice
  machine sound. Form changes neither the route nor the corridors that rumbles follow.
- **Each cube plays each corridor's rhythm as written,** in its own ear, and the leader clinks first
  at the doorway. The cubes only get smaller, higher and quicker.
- **The winner that you hear is the one that's printed.** It rings the bucket at least a tenth of a
  second before the other cube, and over three times as hard.
- **A race is made from its number, size and form alone,** and the first line gives them. Without
  form, a doorway treats both ears alike. On form, leads change only by the steps given above.
- **The WAV's size and a `--no-spoilers` printout are the same however the race goes.** A chance
  depends only on the race so far, and is rounded as described.
- **The sound comes first.** What's written is that race's WAV, which goes on for two seconds and
  another 1 MiB after the ring. The envelope then gets that race's printout, and only then is
  anything printed. If writing either one fails, there's no printout, and the error gives the race
  and any warning.

These things are only tested:
- **The samples sound as the knocks say,** at your tempo and with each name's tune. One script
  writes the commentary of 24 real WAV files from their sound alone, and compares it with the
  printout.
- **The chances are true,** the opening ones are never 100%, and the tosses are fair. In sample
  races, independent models work out the same chances.
- **A race's number gives the same race in later versions.** About 3,000 races are pinned by their
  route and timing. The bytes of the sound aren't, so that it can still be improved.
- **The command line is read and refused correctly,** and the rest of the printout and the errors
  say what they should. That includes each chance's place and name, and how a form is spelled. With
  `--no-spoilers`, nothing slips out beside the printout.
- **Files are saved safely.** Each goes where you asked, is replaced whole or not at all, and is
  kept apart from the printout, which waits for a slow player. Scripts try real links, pipes,
  devices and writes that are cut short.
- **It sounds right in other ways.** The ice machine does rumble, no two rhythms are alike, the
  leader's flourish is the louder, and the race ends 40% quicker.

Every run checks that no sample clips, and that no sound is cut off at the end.
