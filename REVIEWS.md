# Reviews

## 2027-01-07, at 68edb48

I found three bugs: one run that takes minutes, and two good files that are refused. I found no wrong time or position. Below, `quake` is the built program, and `times` is the demo's file from README.md.

### Bugs, worst first

**1. With `--pick-error`, a few clocks that are far off turn seconds into minutes.** Here 3 of an array's 1,000 stations are an hour behind, as with a wrong time zone:

    printf 'grid 100 100 50 5\nlayer 0 3500\n' > rock
    awk 'BEGIN { for (i = 0; i < 1000; i++) print "S" i, 6 + 12 * (i % 40), 10 + 20 * int(i / 40), 0 }' > stations
    quake model rock -o speeds
    quake times speeds stations -o array
    quake simulate array --events 50 --noise 0.0005 > good
    awk '$2 ~ /^S(97|194|291)$/ { $3 = sprintf("%.5f", $3 - 3600) } 1' good > bad
    quake locate array bad --pick-error 0.0005

- Right: a few seconds, since these are just the picks that the option is for. On the same four cores, `good` takes 1.7 s, and it takes 4.8 s if those clocks are 1 s behind. A plain C program that tries every cell for all three rounds takes 4.2 s on `bad`.
- Seen: **203 s**, and 18 s without the option. The positions and boxes are those of the run with clocks 1 s behind.
- Smaller errors and networks show it too. With those three clocks 18 s ahead, which is GPS time taken for UTC, 20 events take 26 s, against 1.1 s. On the 32 stations of slow/survey.py, with S5, S9, S11 and S20 an hour ahead, 5,000 events (`--noise 0.05 --heard 90`) take 41 s with `--pick-error 0.05`, against 1.1 s.

**2. An empty export that has a byte order mark can't be joined with `cat`.** A tool that writes the mark may leave just those three bytes for a day with no events.

    printf '\357\273\277E1 NORTH 41.38\n' > busy
    printf '\357\273\277' > quiet
    cat busy quiet busy > middle
    cat busy quiet > last
    quake locate times middle
    quake locate times last

- Right: `E1 unlocated 1` and exit code 0 for both. Each file is accepted alone, README.md says that exports can be joined with `cat`, and NOTES.md says that a mark is skipped at the start of any line for that reason.
- Seen: exit code 1 for both. The first gives `line 2: an event's name can't have the invisible character U+FEFF`, and the second `its last line has no line ending, so it may be cut short`.

**3. A Unix time with seven or more decimals can be rounded to the wrong tick, so its repeat refuses the file.**

    printf 'E1 NORTH 1700000000.1234849\nE1 NORTH 1700000000.12348\n' > joined
    quake locate times joined

- Right: `E1 unlocated 1` and exit code 0. The first time's nearest tick is 1700000000.12348, and it's no tie. So by README.md and NOTES.md the second line is a repeat.
- Seen: exit code 1, and `line 2: E1 already has an arrival at this station, at a different time`. So too for `.1234949` with `.12349`, and `.1235049` with `.12350`. One such pick refuses the whole file. The tick itself is too small to matter to a position.

### Known gaps that could hurt, for the owner to decide

These are tried on the demo. E1 is the first event of README.md's first example, at 2750 11250 20250.

- **Joining files hides one that's cut short.** Cut E1's last line to `E1 MINE 34`, and the file is refused. Join it to an export that starts with a comment, as `simulate`'s do, and the line becomes `E1 MINE 34# event station seconds`. E1 is then listed 9 km away, at 5250 10750 11750, with exit code 0. NOTES.md allows for a number that's changed, but README.md recommends `cat` with no warning of this.
- **With four stations, a bad pick often gives a wrong box and no flag.** I took 200 events at NORTH, SOUTH, EAST and WEST, with EAST 0.3 s late and `--pick-error 0.02`. Of the 57 that had no flag, 47 were outside their box.
- **Stations in a line give a wrong place with an rms of 0.** With five along x in uniform rock, exact arrivals from 33750 26750 17250 gave 33750 13250 3750, which is 19 km away. Nothing shows the tie without `--pick-error`.
- **Two events with one name are merged** if different stations heard them within 20,000 s. Five arrivals that spanned an hour got a position, with an rms of 1,759 s.
- **An export that rounds to fewer places refuses the joined file,** as with `11.811` and `11.81`. That's the open question in NOTES.md.
- **Damage that leaves a file well formed moves an event.** One zeroed byte in the times moved E1 by 1.5 km, as did the same change through a mapping during the run. `El` for `E1` on one line moved it by 1.1 km. All exit with 0.

### What else I tried

- About 4,000 random models against a solver and a search of my own, which tries every cell and every pick. They had thin, long and tangled grids, spacings from 1 m to 100 km, up to 270 stations, shared cells, ties, picks that are hours off, shuffled repeats, all three line endings and several thread counts. Every grid matched byte for byte, and so did all 98,000 lines, with and without `--pick-error`.
- Files that are cut short, replaced during a run or reached through links, an output that's also an input, a killed save, two saves at once, a full disk, and the program's output as its input. No saved file was lost or left half written.
- slow/survey.py, up to 2,000 stations, a borehole, a maze and sides of 65,535 cells. `times` took under 5 s on each.
- README.md's list of what's proved, against the claims. Nothing in it was false.
