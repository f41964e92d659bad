# Notes

## Rules that must always hold
1. A sweep never increases a cell's time.
2. The finished grid has the earliest time for every cell. Skipping blocks saves work and never changes an answer.
3. The grids are the same, byte for byte, at any thread count.
4. Each event gets the cell with the smallest misfit for the arrivals that it keeps. No arrival is left out unless its station is named on the event's line.
5. An event that too few stations heard is reported as unlocated, and no other event is, with or without `--pick-error`. Stations in one cell count as one wherever stations are counted, but all their arrivals go into the misfit, the origin, the rms and the n of the test for poor arrivals. A station's cell is the one where its time is 0, and one whose grid has no 0 counts on its own.
6. Input that's malformed, cut short or out of range is refused with a reason, and never turned into a position. README.md lists the damage that leaves a file well formed, which goes unnoticed.
7. Every line of arrivals, other than a blank or a comment, is used, refused or passed over as a repeat. None turns into an event's name. The list is the one that the file would give without its repeats, with any options, and two times are the same just when their nearest ticks are.
8. No position or simulated arrival comes from a file in which a station's grid has two times of 0, even if no event uses that station.
9. Every cell of an event's region is counted once and lies in its box, and no other cell counts or widens the box, at any thread count.

## Other rules

### The rock and the stations
- There's one kind of wave, such as P waves, and only its first arrival is used.
- A cell gets the speed of the layer that its center is in. Boxes cover layers and earlier boxes, and their corners are from -6,553,500,000 to 6,553,500,000. A layer's top may not be negative.
- A grid has at most 65,535 cells on a side, a spacing of at most 100 km, and speeds from 1 to 65,535 m/s. One that doesn't fit in memory stops the program with exit code 102.
- So that times fit in ticks, rock is refused if a wave would take over 10 seconds to cross a cell, or 20,000 seconds to reach one.
- A station is treated as if it were at the center of the cell that holds it, and has to be inside the grid.

### Arrivals
- An arrival's time, or a pick error, goes to the tick that's nearest to the number as written, however many digits it has, and an exact half goes away from zero. It may have an exponent, as in `1e3`. It's that tick that has to be in range, which for an arrival is within 10,000,000,000 seconds of 0.
- An event's name may not have an invisible character, such as a control character, a no-break space or a zero-width joiner. Otherwise, names are compared byte for byte.
- In `EVENT unheard`, the word has to be in lower case. A name alone is refused.
- One wrong line refuses a whole file of arrivals. That includes an unknown station, and two arrivals of one event that are 20,000 seconds or more apart.

### The list
- Events are listed in the order that they're first named.
- If several cells fit equally well, the event gets the first in the grid's order, which is the shallowest. Exact ties do occur, as in a slow basin that every first wave leaves through the floor.
- If several picks are equally good to set aside, it's the one whose station is first in the file of times.
- An event that began outside the grid still gets the cell that fits best, which is usually on the edge. In a grid that's one cell thick, every region is flagged `edge`.
- If the search ever found no cell or no region for an event that enough stations heard, `locate` would print no events and exit with 101. Only an unnoticed change to the file of times is known to do that.
- `simulate` puts one event in each minute, at the center of a random cell, and prints `EVENT unheard` if no station heard it. It reads its arrivals from the same grids that `locate` uses, so it shows the effect of noise and missed picks, and not of a wrong model.

### Files
- Any number of byte order marks are skipped at the start of any line of a text file. So a last line that has only those needs no line ending, and an export that's only a mark can be joined to others.
- If a file of times is refused for a second 0, the message names the first such station in the file. If the file also has a time that's out of range, that's reported instead.
- If a file of speeds or times is changed in place while a command reads it, the command prints and saves nothing and exits with 2, even if the change makes the file look damaged. It judges by the file's size, modification time and status time, so `chmod` or a new hard link counts as a change. One that moves none of those, as a write through a mapping may, isn't noticed. Nor is one that keeps the size and the modification time, if the file is also renamed, replaced or removed. Replacing the file, as `model` and `times` do, is harmless, and so is renaming or removing it.
- An output file is replaced whole or not at all, and may not be one of the inputs. A run that's interrupted or killed can leave a hidden `.NAME.*.saving~` beside it, which the next save to that name removes.
- A closed pipe, as after `| head`, ends a command quietly with exit code 141.
