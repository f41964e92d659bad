# Reviews

## 2027-01-07, at 68edb48

I found three bugs: one run that takes minutes, and two good files that are refused. I found no wrong time or position. Below, `quake` is the built program, and `times` is the demo's file from README.md.

### Bugs, worst first

**1. With `--pick-error`, a few clocks that are far off turn seconds into minutes.** Here 3 of an array's 1,000 stations are an hour behind, as with a wrong time zone:

    printf 'grid 100 100 50 5\nlayer 0 3500\n' > rock
    awk 'BEGIN { for (i = 0; i < 1000; i++) print "S" i, 6 + 12 * (i % 40), 10 + 20 * int(i / 40), 0 }' > stations
    quake model rock -o speeds
    quake times speeds stations -o array
    quake simulate array --events 50 --noise 0.0005 > good
    awk '$2 ~ /^S(97|194|291)$/ { $3 = sprintf("%.5f", $3 - 3600) } 1' good > bad
    quake locate array bad --pick-error 0.0005

- Right: a few seconds, since these are just the picks that the option is for. On the same four cores, `good` takes 1.7 s, and it takes 4.8 s if those clocks are 1 s behind. A plain C program that tries every cell for all three rounds takes 4.2 s on `bad`.
- Seen: **203 s**, and 18 s without the option. The positions and boxes are those of the run with clocks 1 s behind.
- Smaller errors and networks show it too. With those three clocks 18 s ahead, which is GPS time taken for UTC, 20 events take 26 s, against 1.1 s. On the 32 stations of slow/survey.py, with S5, S9, S11 and S20 an hour ahead, 5,000 events (`--noise 0.05 --heard 90`) take 41 s with `--pick-error 0.05`, against 1.1 s.

**2. An empty export that has a byte order mark can't be joined with `cat`.** A tool that writes the mark may leave just those three bytes for a day with no events.

    printf '\357\273\277E1 NORTH 41.38\n' > busy
    printf '\357\273\277' > quiet
    cat busy quiet busy > middle
    cat busy quiet > last
    quake locate times middle
    quake locate times last

- Right: `E1 unlocated 1` and exit code 0 for both. Each file is accepted alone, README.md says that exports can be joined with `cat`, and NOTES.md says that a mark is skipped at the start of any line for that reason.
- Seen: exit code 1 for both. The first gives `line 2: an event's name can't have the invisible character U+FEFF`, and the second `its last line has no line ending, so it may be cut short`.

**3. A Unix time with seven or more decimals can be rounded to the wrong tick, so its repeat refuses the file.**

    printf 'E1 NORTH 1700000000.1234849\nE1 NORTH 1700000000.12348\n' > joined
    quake locate times joined

- Right: `E1 unlocated 1` and exit code 0. The first time's nearest tick is 1700000000.12348, and it's no tie. So by README.md and NOTES.md the second line is a repeat.
- Seen: exit code 1, and `line 2: E1 already has an arrival at this station, at a different time`. So too for `.1234949` with `.12349`, and `.1235049` with `.12350`. One such pick refuses the whole file. The tick itself is too small to matter to a position.

### Known gaps that could hurt, for the owner to decide

These are tried on the demo. E1 is the first event of README.md's first example, at 2750 11250 20250.

- **Joining files hides one that's cut short.** Cut E1's last line to `E1 MINE 34`, and the file is refused. Join it to an export that starts with a comment, as `simulate`'s do, and the line becomes `E1 MINE 34# event station seconds`. E1 is then listed 9 km away, at 5250 10750 11750, with exit code 0. NOTES.md allows for a number that's changed, but README.md recommends `cat` with no warning of this.
- **With four stations, a bad pick often gives a wrong box and no flag.** I took 200 events at NORTH, SOUTH, EAST and WEST, with EAST 0.3 s late and `--pick-error 0.02`. Of the 57 that had no flag, 47 were outside their box.
- **Stations in a line give a wrong place with an rms of 0.** With five along x in uniform rock, exact arrivals from 33750 26750 17250 gave 33750 13250 3750, which is 19 km away. Nothing shows the tie without `--pick-error`.
- **Two events with one name are merged** if different stations heard them within 20,000 s. Five arrivals that spanned an hour got a position, with an rms of 1,759 s.
- **An export that rounds to fewer places refuses the joined file,** as with `11.811` and `11.81`. That's the open question in NOTES.md.
- **Damage that leaves a file well formed moves an event.** One zeroed byte in the times moved E1 by 1.5 km, as did the same change through a mapping during the run. `El` for `E1` on one line moved it by 1.1 km. All exit with 0.

### What else I tried

- About 4,000 random models against a solver and a search of my own, which tries every cell and every pick. They had thin, long and tangled grids, spacings from 1 m to 100 km, up to 270 stations, shared cells, ties, picks that are hours off, shuffled repeats, all three line endings and several thread counts. Every grid matched byte for byte, and so did all 98,000 lines, with and without `--pick-error`.
- Files that are cut short, replaced during a run or reached through links, an output that's also an input, a killed save, two saves at once, a full disk, and the program's output as its input. No saved file was lost or left half written.
- slow/survey.py, up to 2,000 stations, a borehole, a maze and sides of 65,535 cells. `times` took under 5 s on each.
- README.md's list of what's proved, against the claims. Nothing in it was false.

## 2027-01-07, a second look, at 3553cdf

The code is the same as above, so those three bugs still stand. I found two more: another run that takes minutes, and a box that's wrongly refused. I found no wrong time or position.

### Bugs, worst first

**1. With `--pick-error`, one bad pick on a dense line of stations turns seconds into minutes.** Here a fiber-optic cable has a channel every meter for 8 km, and one channel is 3 s late. The pick error is the true one.

    printf 'grid 40 40 20 500\nlayer 0 3500\nlayer 2000 5600\n' > rock
    awk 'BEGIN { for (i = 0; i < 8000; i++) print "S" i, 5000 + i, 10000, 0 }' > stations
    quake model rock -o speeds
    quake times speeds stations -o cable
    quake simulate cable --events 40 --noise 0.02 > good
    awk '$2 == "S77" { $3 = sprintf("%.5f", $3 + 3) } 1' good > bad
    quake locate cable bad --pick-error 0.02

- Right: about 10 s. README.md says that "a dense array doesn't take a search for each" pick, and the last ticket speaks of thousands of stations. On the same four cores, `good` takes 7.7 s, and `bad` takes 3.2 s without the option. A plain C program that tries every cell and every pick takes 11 s on `bad`.
- Seen: **166 s** for the 40 events. The positions and the pick that's set aside are the C program's.
- The time grows as the square of the number of stations. With 1,000, 2,000 and 4,000 along the same 8 km, it's 2.3, 8 and 40 s, where the C program takes 0.8, 1.7 and 4.8 s.
- Unlike the first review's slow case, it needs no clock that's far off, nor any bad pick. With those 4,000 stations, `good` takes **128 s** with `--pick-error 0.01`, against 4.9 s in C. It takes 179 s with 0.02 if S100 to S199 are 0.3 s late.
- Stations that are spread over the ground, each in its own cell, didn't show it. With a pick error that's too small, 5,000 of those took no longer than the C program.

**2. A box that reaches out of the grid is refused on three of the six sides.**

    printf 'grid 10 10 10 1000\nlayer 0 5000\nbox -2000 0 0 3000 3000 3000 2000\n' > basin
    quake model basin -o speeds

- Right: exit code 0, and the grid that `box 0 0 0 3000 3000 3000 2000` gives. NOTES.md says that boxes "may reach out of the grid", and neither it nor README.md rules out a side. The mirror image, `box 7000 0 0 12000 3000 3000 2000`, is accepted.
- Seen: exit code 1, and `line 3: a position must be a whole number from 0 to 6553500000, not -2000`. It's a small thing, since the message is clear and writing 0 gets around it.

### Known gaps that could hurt, for the owner to decide

- **The grid's own error puts most events outside their box, even if the rock model and the pick error are both right.** I took the demo's grid and stations in uniform rock of 6,000 m/s, and 1,000 events at random places. Their arrivals were distance over speed, with noise of 0.02 s. With `--pick-error 0.02`, 772 had no flag, and **532 of those were outside their box**. A good pick was set aside in 424 events. One at 30612 33444 1487 lost BASIN and was listed 18 km too deep, with an rms of 0.02 and no flag. With 0.05, 15 were outside, and with 0.1 none was. README.md warns that e has to cover the grid's error, but its example uses 0.02 on this grid, and `simulate` can't show the effect.
- **A layer that has no cell's center is dropped with no message.** In cells of 500 m, 200 m of soil at 500 m/s over rock at 6,000 m/s gives the same file of speeds as bare rock. That soil would delay a wave from below by 0.37 s.

### What else I tried

- About 4,900 random files of times against an exact search of my own, with and without `--pick-error`, and with shuffled repeats. They had up to 3,000 stations, speeds of 1 and 65,535 m/s side by side, grids written by hand (noise, spikes, planes and cones, with and without a 0), times up to the last tick, and clocks near 0, today and -9,000,000,000 s. All 78,000 lines matched.
- A grid of 1.1 billion cells, whose four stations' times take 17.6 GB. All 2,000 simulated events came back to their cell and origin.
- Nine million cells of rough rock: random speeds, gradients, hills under air, and voids. `times` took under 7 s on each. `locate` took under a second for 3,000 events, unless some cells were over a hundred times slower than their neighbors. Then it took from 4 s to over 25 s, where I stopped it. I didn't count that as a bug, since no real rock is like that.
- 1,000 events that began beyond the grid's sides. Every one was flagged.
- Pipes, `/dev/stdin`, `/dev/stdout`, closed streams, a dangling link, a name of 255 bytes, odd station names, twenty ways to write a time, origins around 0, cells of 100 km, the largest values of `--threads` and `--min-stations`, and the spread of `simulate`'s noise.
