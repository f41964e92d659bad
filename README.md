# quake

quake works out where earthquakes began, from the times at which their waves reached some stations. You describe the rock and list the stations. It computes how long a wave takes between each station and every cell of a three-dimensional grid, and then gives each earthquake the cell that fits its arrivals best.

## Locating earthquakes

Run these commands in this folder. They build the program, make a grid of wave speeds, compute the travel times, make up six events, and locate them.

    stet build -o tmp/quake
    tmp/quake model demo/crust.txt -o tmp/speeds
    tmp/quake times tmp/speeds demo/stations.txt -o tmp/times
    tmp/quake simulate tmp/times --events 6 --noise 0.02 --heard 60 --truth tmp/truth > tmp/arrivals
    tmp/quake locate tmp/times tmp/arrivals

The last command prints this list, which you can compare with the true positions in tmp/truth:

    # event x y z origin rms stations
    E1 2750 11250 20250 31.37672 0.01227 5
    E2 33750 26750 17750 83.45671 0.01034 5
    E3 44750 55750 27250 127.77173 0.00508 5
    E4 31750 15750 250 202.44657 0.01236 4
    E5 unlocated 2
    E6 unlocated 3

Each line gives the center of the event's cell in meters, when it began, the root mean square of its residuals in seconds, and how many stations heard it. A *residual* is how far an arrival is from the time that the cell predicts. A cell's *sum* is the sum of its squared residuals, at the origin time that makes that least, and the best cell has the smallest sum.

An event needs four stations, or more if you ask with `--min-stations`. Stations that share a cell count as one, though all their arrivals are used. For real events, skip `simulate` and give `locate` your own arrivals.

Every command takes `--help` and `--threads N`. The exit code is 1 if an input's contents are refused, and 2 for a wrong option or a file that can't be read or written.

## Your own files

Positions are in whole meters from the grid's top corner, and z is depth. Speeds are in whole meters a second. Times are rounded to the nearest *tick*, which is 10 µs. The text files are in UTF-8, and `#` starts a comment. Every line has to end in LF, CR LF or CR, even the last.

| File | What it has |
|-|-|
| Layers | It has `grid NX NY NZ SPACING`, a `layer TOP SPEED` for each layer from the top down, and any number of `box X0 Y0 Z0 X1 Y1 Z1 SPEED`. A box may reach out of the grid on any side. |
| Stations | Each line is `NAME X Y Z`. |
| Arrivals | Each line is `EVENT STATION SECONDS`, in any order and on any one clock. `EVENT unheard` names an event that no station need have heard, and takes away none of its arrivals. |
| Speeds | The line `quake-speeds NX NY NZ SPACING` comes first, and then a u16 for each cell. Write this yourself if layers and boxes won't do. |
| Times | The line `quake-times NX NY NZ SPACING NAME...` comes first, and then each station has a u32 of ticks for each cell. |

The numbers in the last two are little-endian, with x changing fastest and z slowest.

You can join exports that overlap with `cat`. A line is a *repeat* if an earlier one has the same event, station and tick, and it's passed over with no message. A different time for the same event and station refuses the file, even if one export has only rounded it to fewer places, and the message gives the later line's number.

## How far to trust a position

One bad pick can pull an event far away. With `--pick-error SECONDS`, from 0.00001 to 100, you tell `locate` how far off a good arrival usually is. It then sets bad picks aside, and shows where else each event could be. This example makes one pick 2 s late, which would otherwise move E2 by 6 km:

    tmp/quake simulate tmp/times --events 4 --noise 0.02 --heard 90 |
      awk '$1 == "E2" && $2 == "EAST" { $3 = sprintf("%.5f", $3 + 2) } 1' > tmp/late
    tmp/quake locate tmp/times tmp/late --pick-error 0.02

It prints this list:

    # event x y z origin rms stations cells x0 y0 z0 x1 y1 z1 flags aside
    E1 2750 10750 21250 31.26455 0.00807 5 12 1500 10000 19500 4000 12000 22000 -
    E2 33750 26750 17250 83.47450 0.01726 6 4 33500 26500 16500 34000 27000 18500 - EAST
    E3 41250 49750 20750 128.61406 0.01275 6 8 41000 49000 19500 42000 50500 22500 -
    E4 31750 15750 2250 202.87774 0.01931 7 6 31500 15500 0 32000 16000 3000 -

Call the pick error e. An event's n arrivals are *poor* if their best cell's sum is more than (2n + 2) × e². While they're poor, the one whose absence leaves the smallest best sum is set aside, up to three in all. At least five stations have to be left, and at least `--min-stations`. The first seven columns are for the arrivals that are kept, and these follow:

| Column | What it has |
|-|-|
| `cells` | This is the size of the event's *region*, which is every cell whose sum is at most 8 × e² more than the best cell's. It may be in several pieces. |
| `x0` to `z1` | This is the smallest box that holds those cells whole, in meters. |
| `flags` | `edge` means that the region reaches a side or the bottom of the grid, so the event may have begun outside. `poor` means that setting arrivals aside couldn't mend them, so all were kept. Both are `edge,poor`, and neither is `-`. |
| `aside` | These are the stations whose arrivals were set aside, in the order that they went. |

## Limits

- **The example's `--pick-error 0.02` suits only simulated arrivals.** With arrivals from straight rays in the demo's grid, 515 of 755 unflagged events were outside their box. With the time that a wave takes to cross one cell as the pick error, at most 1 in 1,000 was. The pick error has to cover the errors of the grid and of the rock model too. If it's too small, good arrivals are also set aside or flagged as poor.
- **With only four stations,** a bad pick often fits some wrong place well, and isn't flagged.
- **Stations in a line can give a wrong place with an rms of 0.** Only `--pick-error` shows it.
- **Two events with one name are merged** if different stations heard them within 20,000 seconds.
- **`cat` hides a file that's cut short,** if the next one starts with a comment or a blank line.
- **A layer or box that holds no cell's center is dropped** with no message.
- **There are no checksums.** Damage that leaves a file well formed can move an event, or change whether it's located. That may be a number or a name that's changed but still allowed, a text file that has lost whole lines, or zeros that leave each station with at most one time of 0.
- **Travel times run a little late.** In uniform rock, that's by up to 0.58 ln (1 + d) cells at a distance of d cells. Rounding also adds an error of about a tick for each cell crossed, which can be 2% in cells of 1 m, and 0.02% in cells of 100 m.

On four cores, a grid of 19 million cells with 32 stations takes about a second to compute, and 2.5 GB to save. Locating 50,000 events in it takes under a second, or about 2 s with a pick error. List a fiber-optic cable's channels in order, or thousands of them take about twice as long.

## What's proved

The compiler proves these rules for every input on which the program finishes. It doesn't prove that it finishes. Reading the files and writing the results are only tested, so each rule is about the numbers as they were read.

- **A sweep never increases a cell's time,** with any number of threads. That the finished times are the earliest ones is only tested.
- **Each event that enough stations heard gets the cell with the smallest sum, provided that the search's shortcuts never rule that cell out.** Of cells that tie, it gets the first in the grid's order. The shortcuts are three bounds in floating point, and that they hold is only tested.
- **An event is listed as unlocated exactly when too few stations heard it,** and the list has a line for every event, in order. Finding which stations share a cell is only tested. That every other event has a position is checked on every run.
- **An event never has two arrivals at one station, and a repeat changes nothing.** Any other arrival is either used or refused. Which ones are refused is only tested.
- **An event's position comes from all its arrivals, but for those that are named as set aside,** and none is made up. Choosing them, leaving out every one that's named, and the `poor` flag are only tested.
- **A pick error never changes which events are unlocated,** and an event that loses an arrival still has five stations. This is checked on every run.
- **If a region's box is right, so is its `edge` flag.** Its cells, count and box are only tested.
- **No position or simulated arrival comes from a station's grid that was found to have two times of 0,** which is a sign of damage. No 0 is missed in the pieces that are looked through. That those pieces cover the grid, and adding them up, are only tested.
- **Three reasons why the grids match at any thread count** are proved. A cell's update gives exactly the least whole time that solves its equation. No two blocks of cells that run together are the same or share a face. The sweeps end only when no block is waiting for one, and that they have ended before a grid is saved is checked on every run. That the grids do match is only tested.

If a check that's made on every run ever fails, the program lists no events, and stops with exit code 101.

## What's only tested

- The sweeps end at the same times as a plain fast-marching solver's, and those are close to the textbook times for a direct wave and a head wave.
- The grids and the list of events are the same at any thread count.
- The search's three bounds hold with up to 999 stations, even where every rounding goes the same way.
- Each position, region and bad pick is the one that trying every cell gives. That's tested with hundreds of stations, and positions and regions with up to 200,000 on a grid of one row.
- Clocks that are off by up to 19,999 s, and bad picks among up to 4,000 stations, take less than ten times as long as good picks. The time to read arrivals grows with their number, with up to 100,000 stations.
- A command prints and saves nothing if its file of speeds or times changes while it's read. NOTES.md has two kinds of change that it misses.
- All other reading and printing is tested too. That includes rounding times to ticks, joining exports, refusing bad input, the origin time and the rms, the speeds that layers and boxes give, and the simulator.

NOTES.md has the finer rules, and DESIGN.md shows a programmer around the code.
