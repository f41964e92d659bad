# quake

Computes how long a wave takes to get from each station to every cell of a three-dimensional grid of rock, by parallel fast sweeping. It then uses those times to locate earthquakes.

    stet build -o tmp/quake

    tmp/quake model demo/crust.txt -o tmp/speeds
    tmp/quake times tmp/speeds demo/stations.txt -o tmp/times
    tmp/quake simulate tmp/times --events 6 --noise 0.02 --heard 60 --truth tmp/truth > tmp/arrivals
    tmp/quake locate tmp/times tmp/arrivals

The last command prints this, which you can compare with tmp/truth:

    # event x y z origin rms stations
    E1 2750 11250 20250 31.37672 0.01227 5
    E2 33750 26750 17750 83.45671 0.01034 5
    E3 44750 55750 27250 127.77173 0.00508 5
    E4 31750 15750 250 202.44657 0.01236 4
    E5 unlocated 2
    E6 unlocated 3

A line has the center of the event's cell, when it began, the root mean square of its residuals, and how many stations heard it. Stations that share a cell count as one, though every arrival is used. An event needs four, or more if you ask with `--min-stations`. Every command takes `--threads N` and `--help`. The exit code is 1 if an input's contents are refused, and 2 for a wrong option or a file that can't be read or written.

## How far to trust a position

Tell `locate` how far off a good arrival usually is, with `--pick-error SECONDS`, from 0.00001 to 100. Call that e. Here one pick is made 2 s late:

    tmp/quake simulate tmp/times --events 4 --noise 0.02 --heard 90 |
      awk '$1 == "E2" && $2 == "EAST" { $3 = sprintf("%.5f", $3 + 2) } 1' > tmp/late
    tmp/quake locate tmp/times tmp/late --pick-error 0.02

Without the option, that pick would move E2 by 6 km. With it, this is printed:

    # event x y z origin rms stations cells x0 y0 z0 x1 y1 z1 flags aside
    E1 2750 10750 21250 31.26455 0.00807 5 12 1500 10000 19500 4000 12000 22000 -
    E2 33750 26750 17250 83.47450 0.01726 6 4 33500 26500 16500 34000 27000 18500 - EAST
    E3 41250 49750 20750 128.61406 0.01275 6 8 41000 49000 19500 42000 50500 22500 -
    E4 31750 15750 2250 202.87774 0.01931 7 6 31500 15500 0 32000 16000 3000 -

A cell's *sum* is the sum of its squared residuals, and n arrivals are *poor* if their best cell's sum is more than (2n + 2) × e². The first seven columns are what `locate` gives for the arrivals that are kept. The others are:

| Column | What it has |
|-|-|
| `cells` | The size of the event's *region*, which is every cell whose sum is at most 8 × e² more than the best cell's. It may be in several pieces |
| `x0` to `z1` | The smallest box that holds those cells whole, in meters |
| `flags` | `edge` if the region reaches a side or the bottom of the grid, so that the event may have begun outside. `poor` if setting arrivals aside couldn't mend them, in which case all are kept. Both are `edge,poor`, and neither is `-` |
| `aside` | The stations whose arrivals were set aside, if any, in the order that they went |

While an event's arrivals are poor, the one whose absence leaves the smallest best sum is set aside, up to three in all. At least five stations have to be left, and at least `--min-stations`.

**The box is no guarantee.** It shows where the grids' times fit the arrivals, and those times have errors of their own. So e has to cover the errors of the rock model and of the grid too, and not just those of picking. If it's too small, the boxes are too small, and good arrivals are set aside or flagged as poor. And with only four stations, a bad pick often fits some wrong place well, and isn't flagged.

## Files

Positions are in whole meters from the grid's top corner, and z is depth. Speeds are in whole meters a second. The text files are in UTF-8, and `#` starts a comment. Every line ends in LF, CR LF or CR, even the last. Byte order marks at the start of a line are skipped.

| File | What it has |
|-|-|
| Layers | `grid NX NY NZ SPACING`, then `layer TOP SPEED` for each layer from the top down, and any number of `box X0 Y0 Z0 X1 Y1 Z1 SPEED`. A box may reach out of the grid on any side |
| Stations | `NAME X Y Z` on each line |
| Arrivals | `EVENT STATION SECONDS` on each line, in any order and on any one clock. `EVENT unheard` names an event that no station need have heard, and takes away none of its arrivals. A repeat is passed over. Any other line is refused |
| Speeds | The line `quake-speeds NX NY NZ SPACING`, and then a u16 for each cell. Write this yourself if layers and boxes won't do |
| Times | The line `quake-times NX NY NZ SPACING NAME...`, and then for each station a u32 for each cell, in ticks of 10 µs |

The numbers in the last two are little-endian, with x changing fastest and z slowest. A station's time is 0 only in its own cell, so `locate` and `simulate` refuse a file in which any station's grid has two zeros.

### Repeated arrivals

Exports that overlap can be joined with `cat`. A line is a *repeat* if an earlier one, anywhere in the file, has the same event, station and time. The first one stands, and the repeat is passed over with no message, so the list is the one that the file would give without it, with any options. Spacing and comments don't matter, and times are compared after rounding to the nearest 10 µs, however many digits they have. So `11.81100` repeats `11.811`, and `1700000000.12348` repeats `1700000000.1234849`.

A *different* time for the same event and station isn't a repeat, even if one export has only rounded it to fewer places. `locate` can't tell which is right, so it refuses the file and gives the later line's number:

    quake: joined: line 36: E5 already has an arrival at this station, at a different time

### Damage that goes unnoticed

There are no checksums. These kinds of damage are accepted with exit code 0, and can move an event or change whether it's located:

- A speed, a time or any other number that's changed but still in range.
- Zeros that leave each station's grid with at most one time of 0, as when only some of a time's bytes are zeroed. If a station's own 0 is overwritten, it counts on its own, even if it shares a cell.
- A name that's changed to another that's allowed. A misspelled event is another event.
- A text file that has lost whole lines, or is cut exactly between two.

NOTES.md also has two ways to change a file during a run that aren't noticed.

## How it works

- A cell's time is the exact integer solution of the first-order upwind eikonal equation (src/stencil.stet). So the order of updates can't change the final grid. Like any first-order scheme it runs a little late: in uniform rock, by up to 0.58 ln (1 + d) cells at a distance of d cells. Rounding to ticks adds an error of about a tick for each cell crossed, which matters if cells are only a few meters wide, since a tick is 10 µs at any spacing. At 1 m, rock of 5,715 and of 6,000 m/s gives the same times, which for the faster are 2% late along an axis. At 100 m that's 0.02%.
- The grid is cut into blocks of 8 × 8 × 8, most of which keep their times in 16 bits (src/blocks.stet). Those on one diagonal plane run together, across vector lanes (src/batch.stet) and any spare threads (src/sweeping.stet). A block is skipped unless a change could lower one of its times, and it waits while a quicker wave might still overtake that change (src/agenda.stet).
- One core writes a station's grid while the others compute the next stations (src/survey.stet).
- The misfit is least squares, with the origin time solved for (src/misfit.stet). `locate` reads the grids twice, and never holds them. The first pass fits a linear trend to each block's times (src/trend.stet), and a tree of those rules out all but a few blocks for each event (src/chart.stet). The second pass looks at every cell of those blocks (src/search.stet, src/closeup.stet). Floats only rule cells out, with room for their rounding, and the rest are compared in whole numbers. They have 32 bits, or 64 where a clock that's far off would make that room too great (src/precision.stet).
- With a pick error it reads the grids again: to find each round's bad picks (src/screening.stet, src/worst_pick.stet), to fit the arrivals that are kept, and to count the regions (src/region.stet, src/sifting.stet). The eight picks that look worst each get a search of the tree, and one more serves for all the rest. Each block that's left is then looked at once, for all the picks together, so the time grows with the number of stations and not with its square. Boxes and cells that are inside a region by more than floats can be off are counted as they are, and its rim is compared in whole numbers.

slow/speed_survey.py times a survey of 400 × 400 × 120 cells, 32 stations and 50,000 noisy events. On four cores with AVX-512:

| Command | Time | Memory | How memory grows |
|-|-|-|-|
| `times` | 1.2 s, most of which is writing 2.5 GB | 140 MB | About 2 bytes a cell for each thread. It's 4 where a cell takes over 0.05 s to cross, and rock that varies from cell to cell adds up to 4 more, once. Each side is rounded up to a multiple of 8, so a grid that's one cell thick takes about 32 |
| `locate` | 0.6 s, if the file is in the system's cache | 80 MB | About 1 byte for every 25 cells for each station, and some hundreds for each event |
| `locate --pick-error 0.05` | 2 s, likewise | 115 MB | The same, and up to a few hundred bytes for each arrival of an event that's poor |

With only AVX2 they take 1.7 s, 0.6 s and 2.3 s. One pick in twenty is bad there. A pick error that makes every event poor takes 4 s, and one of 1 to 3 s, whose regions have millions of cells, takes 12 to 25 s. Those need up to 280 MB.

slow/speed_arrays.py times dense arrays with a pick error. With 1,000 stations, of which three are an hour behind, 50 events take 1 s. On a cable of 8,000 channels, of which one is late, 40 events take 3 s. List a cable's channels in order, since neighbors that share a cell then share their times in memory. Otherwise, thousands of them take about twice as long.

## What's proved

These are about the functions that the commands call, and hold for every input on which those return. Nothing proves that they do return, or how soon.

They all leave out reading and writing, which are only tested. That takes in finding the times in their file, noticing that it has changed, giving each line of arrivals to its event and station, rounding its time, saving a grid in order, and the numbers and names on a located event's line.

**A sweep never increases a cell's time,** with any number of threads (`Field.sweep`). That covers packing the times into 16 bits and unpacking them. That the finished times are the earliest ones is only tested.

**Each event that enough stations heard gets the cell with the smallest misfit, provided that the search's shortcuts never rule that cell out** (`fit_events` in src/main.stet). The misfit is exact, and is least squares over the arrivals that the event keeps. Of cells that tie, it gets the first in the grid's order.

The shortcuts are three bounds in floats, and **that they hold is only tested.** Each is about the best cell's *distance*, which is the root of the sum of its squared residuals:

- `Group.outlook` gives no box that has the best cell a lower bound above that distance.
- `Group.at_most` gives no block an upper bound below it.
- `Probe.estimate` doesn't put the best cell beyond a limit that it's within.

**An event is listed as unlocated exactly when fewer stations heard it than the minimum** (`line` in src/catalog.stet, and src/sites.stet). Stations in one cell count as one, and the list has a line for every event, in order. None of that depends on floats, but finding which cell each station is in is only tested. That every other event has a position is checked on every call: if one had none, `locate` would print no events and exit with 101.

**An event never has two arrivals at one station, and a repeat changes nothing** (`Event.add` in src/events.stet). An arrival with the same station and tick as one that the event has is never refused. Any other is either added or refused, so none is lost unnoticed. Which of those are refused is only tested.

**An event's fit uses all its arrivals, but for those that are named as set aside,** and none is made up (`findings_for` in src/main.stet). Choosing which to set aside, leaving out every one that's named, and the `poor` flag, are only tested.

**A pick error never changes which events are unlocated,** and an event that loses an arrival still has at least five stations (`keep` in src/screening.stet). That's checked on every call: if the choice of bad picks ever broke it, `locate` would print no events and exit with 101.

**If a region's box is right, so is its `edge` flag** (src/region.stet). That a region has the right cells, count and box is only tested, though two steps toward it are proved: finding the rows and columns that some cells span, and joining two parts of a region.

**No position or simulated arrival is made from a file in which a station's grid was found to have two times of 0** (the top of src/main.stet, and src/zeros.stet). The grids are looked through in pieces, and it's proved that no 0 in a piece is missed. That the pieces take in every cell once, adding them up, and which station is named, are only tested.

**Three reasons why the grids match at any thread count** are proved, but that they do match is only tested.

- A cell's update gives exactly the least whole time that solves its equation, in any rock that `times` accepts (`arrivals` in src/stencil.stet). Its floats are part of this proof.
- No two blocks that run together are the same block or share a face (`Agenda.next_jobs`).
- The sweeps end only when no block is waiting for one (`Field.sweep`), and a block stops waiting only by being handed out for a sweep. That a grid's sweeps have ended before it's saved is checked on every call (`Queue.next`).

## What's only tested

- The sweeps end, at the same integers as a plain fast-marching solver, so skipping blocks changes nothing. That takes in what the proofs leave out: that each cell is given the right neighbors and crossing time, and that every block that a change affects gets another sweep. The times are also compared with textbook ones for a direct wave and a head wave.
- The grids and the list of events are the same at any thread count, in the built program.
- The search's three bounds hold, with up to 999 stations, even where every rounding goes the same way. Real searches are checked against the very conditions that the proof supposes.
- The search finds the cell that trying them all does, with hundreds of stations, in the built program too. On a grid of one row, that's tested with up to 200,000.
- With a pick error, each line is what trying every cell gives, with the rest located afresh without each arrival in turn. So every cell of a region is counted once and lies in its box, and no other counts or widens it. That's tested with up to 300 stations in the built program, at several thread counts, and a region's rim with up to 200,000 on a grid of one row.
- A command prints and saves nothing and exits with 2 if its file of speeds or times changes in place, at any step of reading it. NOTES.md has two kinds of change that it misses.
- Clocks that are off by up to 19,999 s, and bad picks on a cable, in a borehole or on a patch of ground, take less than ten times as long as good picks. That's tested with up to 4,000 stations.
- A time or a pick error goes to its nearest tick, however it's written. Exports that have only a byte order mark change nothing, and a box has just the cells whose centers are in it, wherever it is.
- Every line of arrivals, other than a blank or a comment, is used, refused or passed over as a repeat. A file gives the same events with its repeats as without them, and one that's joined to itself takes about as long as any other of its length, with up to 100,000 stations.
- A file of times is refused just if a station's grid has two zeros, wherever they are, and the finest, fastest grid that `times` can write still opens.
- The origin time and the residual, the simulator, and all other reading and printing, including the refusal of bad input.
