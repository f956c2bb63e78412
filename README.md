# Ice Cube Corridor Derby

Name two ice cubes, and get a WAV file of their race through a hotel that keeps rearranging itself.
One runs in each ear, so wear headphones. Every sound is a synthesized knock of ice.

    stet release -o out/derby
    out/derby Chip Berg

That saves a new race of about a minute as derby.wav, and then prints who led at each doorway and
who won. To keep the result from yourself until the bets are in:

    out/derby Chip Berg --no-spoilers --out bet.wav

The first line says which race it was, so `--seed 7 --corridors 15` runs this one again:

    Ice Cube Corridor Derby, race 7, 15 corridors

If the sound can't be saved or sent, or its envelope fails after it, there's no printout. The error
then ends with the race, so that you can still run it again:

    That was race 7, 15 corridors, form boards,stairs.

To send a race straight to a player that reads standard input, such as ALSA's `aplay`:

    out/derby Chip Berg --out /dev/stdout | aplay

The player gets the WAV alone. Once it's all written, the printout goes to standard error. `--out`
can also be a named pipe, and then the printout stays on standard output. It does for a pipe on
another descriptor too, as in `--out >(aplay)`. A descriptor's name that leads to an ordinary file,
such as `/dev/fd/3` or `/dev/stdin`, is refused with 1, since a failed save would destroy that file.
`/dev/stdout` and `/dev/fd/1` go wherever you've sent standard output.

The sound ends with some silence, so at playing speed the printout comes at least two seconds after
the winner's ring. A player that reads far ahead can still get the result early. To avoid that, use
`--no-spoilers` with `--envelope`.

| Option | What it does |
|-|-|
| `-o`, `--out FILE` | Saves to this file, in place of derby.wav. An existing file is replaced. It can also be a named pipe, `/dev/stdout` or `/dev/fd/1`. |
| `-c`, `--corridors N` | Sets the hotel's size, from 8 to 24. The default is 15. |
| `-t`, `--tempo N` | Sets the starting beats a minute, from 60 to 200. The default is 140. |
| `-s`, `--seed N` | Runs the race with this number again, given the same `--corridors` and any `--form`. |
| `--form FLOORS` | Gives the left and the right cube one or two floors each to be best on, as in `tile+stairs,boards`, and prints the chances. |
| `--no-spoilers` | Prints the race's number and size, with any form and opening chances, and not its result. |
| `--envelope FILE` | Saves the result as this text file too. An existing file is replaced. |

## Betting with an envelope
To send friends a race, along with its result to open afterward:

    out/derby Chip Berg --no-spoilers --out bet.wav --envelope bet.txt

    Ice Cube Corridor Derby, race 7, 15 corridors
    Left ear:  Chip
    Right ear: Berg
    Saved as bet.wav
    Sealed in bet.txt

    For the result, open the envelope.

Send both files, take the bets and listen. Then open bet.txt, which holds what the race prints
without `--envelope` and `--no-spoilers`, with any form and chances. This one ends:

    Chip wins by a puddle, in the left ear!

An envelope has to be an ordinary file of its own, so not the one that the sound or the printout goes
to. If it can't be saved, the command exits with 1 and gives no printout. If the sound has been
written by then, the error's second line warns you:

    The sound is new, but its envelope wasn't saved. Don't send an old one with it.

A run that's interrupted, or two runs that save to the same names at once, can leave a mismatched
pair with no warning. So can an error about the sound, which never warns of an old envelope. A
failing disk may report one after the new WAV has taken its name, and `--out /dev/stdout > bet.wav`
may be cut short.

All races of one hotel size, tempo and form have WAVs of exactly the same size, since the quicker
ones end with more silence. Someone who looks inside the file can still see where that starts.

**Only bet with people you trust.** The envelope is plain text, and anyone who has the program and a
race's number can look up its route and its result. That's fine among friends.

## Betting on form
Each player picks a different floor, from tile, carpet, boards and stairs:

    out/derby Chip Berg --form boards,stairs --no-spoilers

    Ice Cube Corridor Derby, race 9, 15 corridors, form boards,stairs
    Left ear:  Chip, best on boards
    Right ear: Berg, best on stairs
    Chances:   Chip 62%

This hotel has four corridors of boards and three of stairs, so Chip is the favorite, and a fair bet
is 62 on Chip against 38 on Berg. With `--corridors 13` it's `evens`.

One cube gains a step going into each corridor. On its own floor a cube always does, and on nobody's
it's a fair toss. The leader's gain widens a drip to a splash, and a splash to a puddle, which is
the most. The other cube's gain narrows the lead, or takes a drip for itself. After the last doorway,
a drip is lost one time in three, a splash one time in six, and a puddle never.

With `--seed 9` in place of `--no-spoilers`, each doorway's line ends with the chances there:

    Cellar Steps (stairs)     Berg by a puddle (Chip 66%)

A leader who has used up its floors can be the outsider. Here Berg has just run the last of the
stairs, and three of the five corridors that are left are Chip's boards.

A chance is for a listener who knows the rules and has heard the race so far, but can't see the
order ahead. It's rounded to the nearest percent, and only a certainty is 100%.

## What to listen for
- **The introductions.** Each cube clinks a tune made from its name. The first name is the lower
  voice, in your left ear.
- **The corridors.** Each plays its own bar twice, and the cube that's behind echoes the leader.
  Tile ticks, carpet thuds, boards knock and stairs tumble, in that order at first. On a cube's own
  floor, its rival plays that bar half as hard.
- **The doorways.** The leader clinks first and louder, with an extra note on top. Then one cube
  may skid on the spot, and that's how leads are won and lost.
- **The ice machine.** It rumbles in both ears, and the corridors ahead change order.
- **The melt.** By the end the cubes are most of an octave higher, and 40% quicker.
- **The bucket.** After a drum roll, the winner rings it and takes a bow.

## What's proved, and what's tested
A race is planned, written out as each cube's notes, turned into a list of timed knocks, and then
mixed into samples. The proofs about the sound stop at that list of knocks. The others are about
the file's size, parts of the printout, and what's saved when. They cover every run that finishes,
and don't rule out a crash.

### Proved
- **The route.** A hotel of a given size always has the same corridors, and both cubes run each one
  exactly once. The corridors ahead change order at every rumble and at no other time. Form changes
  neither the route nor the corridors that rumbles follow.
- **The rhythms.** In each corridor a cube plays two bars of its rhythm on its floor, with no knock
  added or missing, and with every accent, light knock and low knock as written, or at half that
  strength on its rival's floor. It plays no rhythm at full strength between corridors.
- **The ears.** Each cube's knocks are its notes, one for one, on time and panned to its own ear.
  Each cube clinks as it reaches a doorway, so the leader clinks first.
- **The rumbles.** The ice machine sounds at every reshuffle and at no other time. Both cubes are
  out of the corridors and play nothing until it's over. Which corridors it follows depends only on
  the hotel's size.
- **The winner.** The winner rings the bucket at least a tenth of a second before the other cube,
  and over three times as hard. The file is mixed from that race's knocks. Unless you ask for no
  spoilers, the last line printed gives that cube's name and ear.
- **What you asked for.** Your tempo and each ear's name reach the code that makes the knocks. That
  the race then starts at that tempo, and that a name picks its cube's tune, is only tested.
- **The melt.** The cubes only shrink, and a note's pitch goes up in proportion. The pulse only
  quickens, and never puts a later beat before an earlier one. That it ends 40% quicker is only
  tested.
- **The bet.** The race is made from its number, the hotel's size and any form alone, so names and
  tempo have no say in it. The first line gives them all, though how a form is spelled there is only
  tested. Without form, a doorway treats the two ears exactly alike.
- **Form.** One cube gains a step going into each corridor, and on a cube's own floor it's that one.
  The leader at the last doorway wins by the same margin, or else loses by a drip. A lead of a
  puddle there is never lost.
- **The chances give nothing away.** Two races of one size and form, with the same floors and leads
  up to a doorway, are given the same chances there.
- **The rounding.** The favorite's chance is rounded to the nearest percent, with halves going up.
  It's evens at 50%, and 100% only if the other cube was found to have no way to win.
- **The sound comes first.** What's handed to the file or the pipe is that race's WAV, and the
  printout comes only after that write has succeeded. With `--out /dev/stdout` or `/dev/fd/1`, a run
  that succeeds writes the WAV to standard output once, and nothing else.
- **The file's size** depends on the hotel's size, the tempo and the form alone, wherever the sound
  goes.
- **The winner is heard first.** The WAV goes on for at least two seconds and another 1 MiB after
  the winner's knock on the bucket. That a pipe holds no more than that is only tested.
- **A race that fails late.** If writing the sound fails, or saving the envelope after it, there's no
  printout, and the error's last line is made from that race's number, size and form. For the
  envelope, its second line is the warning. How those two lines are worded is only tested, and so is
  a name for the sound that can't even be looked up.
- **The envelope.** A run that succeeds has saved the envelope under the name you gave. It holds just
  what that race prints without `--envelope` and `--no-spoilers`, whether or not you chose the
  number. It's saved after the sound, and if it can't be, there's no printout.
- **No spoilers.** With `--no-spoilers`, the printout would be the same however the race had gone. It
  does give the race's number and any opening chances. That those are never 100% is only tested.

### Only tested
- **Mixing the knocks and saving them,** and so that the file sounds as the knocks say.
  test/transcribe.stet finds the knocks in 24 real WAV files, of every hotel size, and four of them
  on form. From those alone it writes the commentary, with the corridors' order, each doorway's
  leader, the places of the rumbles and the winner, and compares that with the printout. It goes by
  when the knocks fall, so their strength, pitch and floor are tested on single knocks.
  test/listen.py finds the bucket's ring and the rumbles by their sound.
- **That the chances are true.** They're counted in whole numbers. In 21 races of up to 14
  corridors, they're exactly those of a model that tries every shuffle, and 20,000 real routes fit
  that model. test/chances.py checks 20 larger races' printouts by another method.
- **That each chance is printed on the right line, beside the right cube's name.**
- **That swapping the cubes' floors swaps their opening chances.** Every size and form is tried.
- **That the tosses are fair,** and how often there's an upset.
- **That each cube gets the floors that were typed for it.** All 42 forms read back as they print.
- **The commentary** above its last line, and the words for the margins.
- **That a valid command line is accepted,** and a wrong one refused. NOTES.md has the rules for names.
- **That `--out` picks the file,** and that `--no-spoilers` lets nothing slip outside the printout.
- **That an envelope is an ordinary file, apart from the sound and the screen,** and is replaced whole
  or not at all. test/envelope.py tries links, pipes, devices, redirections, a write that's cut short
  and several runs at once.
- **The `Sealed in` line,** and the last line with `--no-spoilers`.
- **That a file's name can't add a line to the printout** or send the terminal a control character.
  Every character is tried.
- **That links and redirections can't put the printout in the sound.** test/streams.py tries the
  names for standard output on five kinds of stream. test/pipes.py has named pipes, players that
  quit and writes that are cut short.
- **That the printout waits for a player.** test/pipes.py stops reading two seconds after the ring,
  on each kind of pipe, at its usual size and at 1 MiB.
- **That the WAV ends with silence, and little more than it needs.** A model tries every way through
  each hotel to find the slowest.
- **That the sound replaces an ordinary file whole or not at all.** test/descriptors.py tries
  descriptors' names, links and writes that are cut short.
- **That the ice machine rumbles at all,** and after which corridors.
- **How it sounds:** that no two rhythms are alike, that stairs tumble downward, that the leader's
  flourish is the louder and has the extra note, and that a rumble is hundreds of cubes.
- **That a race's number gives the same race after a change to the program.** 901 races are pinned,
  and 2,142 more on form, by their route and timing. The bytes of the sound aren't, so that it can
  still be improved.
- **Fair odds over a whole race without form.** It's the mirror image of the one that the other cube
  starts, and the wins are counted in 2,000 races.

That no sample clips, and that no sound is cut off at the end, are checked on every run.
