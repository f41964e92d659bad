# Notes

## Rules that must always hold
1. A sweep never increases a cell's time.
2. The finished grid has the earliest time for every cell. Skipping blocks saves work and never changes an answer.
3. I get the same grids, byte for byte, at any thread count.
4. Each event gets the cell with the smallest misfit for the arrivals that it keeps. No arrival is left out unless its station is named on the event's line.
5. An event that too few stations heard is reported as unlocated, and no other event is. Stations in one cell count as one. `--pick-error` never changes which events are unlocated.
6. Input that's malformed, cut short or out of range is refused with a reason, and never turned into a position. There are no checksums, so damage that leaves a file well formed goes unnoticed, and can move an event. That's a number or a name that's changed but still allowed, zeros that leave each station's grid with at most one time of 0, and a text file that has lost whole lines or is cut exactly between two.
7. Every line of arrivals, other than a blank or a comment, is either used or refused, unless it repeats an arrival that's used. None turns into an event's name.
8. No position or simulated arrival comes from a file in which a station's grid has two times of 0.
9. Every cell of an event's region is counted once and lies in its box, and no other cell counts or widens the box, at any thread count.
10. A repeat never counts as another station, and never weighs twice in a position, an origin, an rms or a region. The list is the one that the file would give without its repeats.
11. Two times are the same just when their nearest ticks are.

## Other rules
- The misfit is least squares: the sum of the squared residuals, at the origin time that makes that sum least. So without `--pick-error`, one bad pick can pull an event far away.
- There's one kind of wave, such as P waves, and only its first arrival is used.
- The minimum is four stations, since an event has four unknowns. The user can ask for more, but not for fewer.
- If several cells fit equally well, the event gets the first in the grid's order, which is the shallowest, and only `--pick-error` shows that it's uncertain. Exact ties do occur, as in a slow basin that every first wave leaves through the floor.
- `--pick-error` gives e, how far off a good arrival usually is. It's rounded to the nearest tick, as an arrival's time is, and must then be from 0.00001 to 100 seconds.
- A set of n arrivals is poor if its best cell's sum of squared residuals is more than (2n + 2) × e². That n counts every arrival, even from stations that share a cell.
- While an event's arrivals are poor, one is set aside, up to three in all. It's the one that leaves the smallest best sum, and a tie goes to the station that's first in the file of times. It has to leave at least five stations and the user's minimum, with those in one cell counted once. If what's left at the end is still poor, they're all put back, and the event is flagged `poor`.
- An event's region is every cell whose sum, for the arrivals that are kept, is at most 8 × e² more than the best cell's. It's flagged `edge` if it has a cell on one of the grid's four sides or on its bottom, so in a grid that's one cell thick every event is.
- A tick is 10 µs at any spacing. README.md gives the error for fine grids.
- A station is treated as if it were at the center of the cell that holds it, and has to be inside the grid.
- To `locate`, a station's cell is the one where its time is 0. An event's stations that share a cell count as one, toward the minimum and in the number at the end of its line, but all their arrivals go into the misfit, the origin and the rms. Stations in different cells count separately, however close, and so does one whose grid has no 0.
- A cell gets the speed of the layer that its center is in. Boxes cover layers and earlier boxes, and may reach out of the grid on any side, with corners from -6,553,500,000 to 6,553,500,000. One that holds no cell's center changes nothing. A layer's top may not be negative.
- A grid has at most 65,535 cells on a side, a spacing of at most 100 km, and speeds from 1 to 65,535 m/s. One that doesn't fit in memory stops the program with exit code 102.
- So that times fit in ticks, rock is refused if a wave would take over 10 seconds to cross a cell, or 20,000 seconds to reach one.
- An arrival's time goes to the tick that's nearest to the number as written, however many digits it has, and an exact half goes away from zero. It may have an exponent, as in `1e3`. That tick has to be within 10,000,000,000 seconds of 0.
- A text file whose last line has no line ending is taken to be cut short, unless that line has only byte order marks.
- Any number of byte order marks are skipped at the start of any line, so text files can be joined with `cat`, even those that have only a mark.
- An event's name may not have an invisible character, such as a control character, a no-break space or a zero-width joiner. Otherwise, names are compared byte for byte.
- `simulate` prints `EVENT unheard` for an event that no station heard. The word has to be in lower case. A name alone is refused, even in a file that an earlier `simulate` wrote.
- A repeat is a line with the same event, station and time as an earlier one, once both times are rounded to ticks. It's passed over with no message.
- One wrong line refuses a whole file of arrivals. That includes an unknown station, a second arrival of one event at one station with a different time, even by a tick or because one export rounded it to fewer places, and two arrivals of one event that are 20,000 seconds or more apart.
- A file of times is refused for a second 0 in any station's grid, even one that no event uses, and the message names the first such station in the file. If the file also has a time that's out of range, that's reported instead.
- If the search ever found no cell or no region for an event that enough stations heard, `locate` would print no events and exit with 101. Only an unnoticed change to the file of times is known to do that.
- Events are listed in the order that they're first named.
- An event that began outside the grid still gets the cell that fits best, which is usually on the edge.
- If a file of speeds or times is changed in place while a command reads it, the command prints and saves nothing and exits with 2, even if the change makes the file look damaged. It judges by the file's size, modification time and status time, so `chmod` or a new hard link counts as a change. One that moves none of those, as a write through a mapping may, isn't noticed. Nor is one that keeps the size and the modification time, if the file is also renamed, replaced or removed. Replacing the file, as `model` and `times` do, is harmless, and so is renaming or removing it.
- An output file is replaced whole or not at all, and may not be one of the inputs. A run that's interrupted or killed can leave a hidden `.NAME.*.saving~` beside it, which the next save to that name removes.
- A closed pipe, as after `| head`, ends a command quietly with exit code 141.
- `simulate` puts one event in each minute, at the center of a random cell. It reads its arrivals from the same grids that `locate` uses, so it shows the effect of noise and missed picks, and not of a wrong model.
