# How quake works

This page is for a programmer. README.md says what the program does and what's proved of it, and NOTES.md has the rules that a change has to keep.

## Computing the times

- A cell's time is the exact integer solution of the first-order upwind eikonal equation (src/stencil.stet). So the order of updates can't change the final grid.
- The grid is cut into blocks of 8 × 8 × 8, most of which keep their times in 16 bits (src/blocks.stet). Those on one diagonal plane run together, across vector lanes (src/batch.stet) and any spare threads (src/sweeping.stet).
- A block is skipped unless a change could lower one of its times, and it waits while a quicker wave might still overtake that change (src/agenda.stet).
- One core writes a station's grid while the others compute the next stations (src/survey.stet).

## Locating events

Start with src/misfit.stet, which explains a cell's *start*, *misfit* and *norm*, and then read `report_on` in src/main.stet. `locate` never holds the grids in memory.

1. The first pass over the file fits a linear trend to each block's times (src/trend.stet). The *chart* is a tree of those, and it rules out all but a few blocks for each event (src/chart.stet).
2. Each later pass serves many *inquiries* at once (src/sifting.stet). It sorts them by block (src/schedule.stet), and reads those blocks one depth at a time (src/sheet.stet).
3. In each block, a *probe* estimates every cell's norm in floats (src/probe.stet). Those have 32 bits, or 64 where a clock is far off (src/precision.stet). They only settle the cells that are clearly beyond a limit or within it, and the inquiry compares the rest in whole numbers.
4. Each event's result is an entry in the catalog, which writes the list (src/catalog.stet).

There are three kinds of inquiry. The last two are only made with a pick error.

| Inquiry | What it finds | Who asks |
|-|-|-|
| `Search` in src/search.stet | An event's best cell | `fit_events` in src/main.stet |
| `Trial` in src/worst_pick.stet | The pick whose absence helps most | src/screening.stet |
| `Tolerance` in src/region.stet | The cells that fit nearly as well as the best | src/appraisal.stet |

## Finding the checks

- The claims are on the functions that they're about, and `stet prove --list-claims` lists them. Their longer terms and lemmas are in src/proofs/.
- The claim about the best cell is on `fit_events`. The three bounds that it supposes are those of `Group.outlook`, `Group.at_most` and `Probe.estimate`, as `Chart.bounds_hold` and `estimates_hold` state them.
- A module's tests are beside it, and src/commands/ has those that run whole commands, with a file for each subject. The slow models are in src/plain.tests, and share no code with what they check.
- The scripts in test/ run the built program, and test/support.py has their helpers. Run them with `stet test --thorough --scripts`, since they're far too slow on the unoptimized build that's used without `--thorough`.
- The scripts in slow/ are run by hand, after any change that could affect speed.

## Time and memory

slow/speed_survey.py times a survey of 400 × 400 × 120 cells, 32 stations and 50,000 noisy events, in which one pick in twenty is bad. These are its results on four cores with AVX-512:

| Command | Time | Memory | How memory grows |
|-|-|-|-|
| `times` | 1.2 s, most of which is writing 2.5 GB | 140 MB | About 2 bytes a cell for each thread. It's 4 where a cell takes over 0.05 s to cross, and rock that varies from cell to cell adds up to 4 more, once. Each side is rounded up to a multiple of 8, so a grid that's one cell thick takes about 32 |
| `locate` | 0.6 s, if the file is in the system's cache | 80 MB | About 1 byte for every 25 cells for each station, and some hundreds for each event |
| `locate --pick-error 0.05` | 2 s, likewise | 115 MB | The same, and up to a few hundred bytes for each arrival of an event that's poor |

With only AVX2 they take 1.7 s, 0.6 s and 2.3 s. A pick error that makes every event poor takes 4 s, and one of 1 to 3 s, whose regions have millions of cells, takes 12 to 25 s. Those need up to 280 MB.

slow/speed_arrays.py times dense arrays with a pick error. With 1,000 stations, of which three are an hour behind, 50 events take 1 s. On a cable of 8,000 channels, of which one is late, 40 events take 3 s.
