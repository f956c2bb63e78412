# Ice Cube Corridor Derby

Name two ice cubes, and get a WAV file of their race through a hotel that keeps rearranging itself.
One runs in each ear, so wear headphones. Every sound is a synthesized knock of ice.

    stet release -o out/derby
    out/derby Chip Berg

That saves a new race of about a minute as derby.wav, and then prints who led at each doorway and
who won. To keep the result from yourself until the bets are in:

    out/derby Chip Berg --no-spoilers --out bet.wav

| Option | What it does |
|-|-|
| `-o`, `--out FILE` | Saves to this file, in place of derby.wav. An existing file is replaced. |
| `-c`, `--corridors N` | Sets the hotel's size, from 8 to 24. The default is 15. |
| `-t`, `--tempo N` | Sets the starting beats a minute, from 60 to 200. The default is 140. |
| `-s`, `--seed N` | Runs the race with this number again, given the same `--corridors`. |
| `--no-spoilers` | Prints the race's number, and not its result. |

## What to listen for
- **The introductions.** Each cube clinks a tune made from its name. The first name is the lower
  voice, in your left ear.
- **The corridors.** Each plays its own bar twice, and the cube that's behind echoes the leader.
  Tile ticks, carpet thuds, boards knock and stairs tumble, in that order at first.
- **The doorways.** The leader clinks first and louder, with an extra note on top. Then one cube
  may skid on the spot, and that's how leads are won and lost.
- **The ice machine.** It rumbles in both ears, and the corridors ahead change order.
- **The melt.** By the end the cubes are most of an octave higher, and 40% quicker.
- **The bucket.** After a drum roll, the winner rings it and takes a bow.

## What's proved, and what's tested
Proved of every race as it's planned, before it's turned into notes:
- The hotel has no corridor twice, and both cubes run each one exactly once.
- The corridors ahead change order at every rumble and at no other time, and no cube is in a
  corridor during a rumble.
- The winner reaches the bucket at least an eighth note before the other cube.

It's also proved that the pulse only ever quickens, and never puts a later beat before an earlier one.

Turning the plan into sound and text is only tested. That covers each corridor's rhythm, the ears,
the flourishes, the rising pitch and the commentary, and so it covers whether the winner you hear is
the one that's printed. For that, test/listen.py finds the bucket's ring and the rumbles in real WAV
files. Fair odds are tested on 2,000 races. That no sample clips is checked on every run, and the
proofs don't rule out a crash.
