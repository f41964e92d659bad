// Where `locate` puts an event, and which events it leaves unlocated.
import random
import server/scenarios { run_command, write_file }
import ./tool {
  expect_list, odd_sides, prepare, prepare_row, prepare_small_cells, with_tool, write_times,
}
import /src/grid { Shape }
import /src/misfit { Pick }
import /src/plain { station_name }

test "locate lists positions, origin times and what it can't locate" with scenarios {
  with_tool(() => {
    prepare_row()
    write_file(
      "arrivals",
      """
        exact A 10.2\nexact B 10.1\nexact C 10.1\nexact D 10.2
        noisy A -6.89\nnoisy B -7.01\nnoisy C -6.79\nnoisy D -6.71
        faint A 1\nfaint B 1\nfaint C 1
        silent unheard

        """,
    )
    expect_list(
      "locate times arrivals",
      """
        # event x y z origin rms stations
        exact 312.5 62.5 62.5 10.00000 0.00000 4
        noisy 187.5 62.5 62.5 -7.00000 0.01000 4
        faint unlocated 3
        silent unlocated 0

        """,
    )

    expect run_command("locate times arrivals --min-stations 5").stdout
      .contains("exact unlocated 4")
    expect run_command("locate times arrivals --min-stations 3").exit_code == 2
  })
}

test "stations that share a cell count as one, and all their arrivals are used" with scenarios {
  with_tool(() => {
    prepare(
      "grid 8 8 4 1000\nlayer 0 4000\nlayer 2000 6000\n",
      """
        A 100 100 0\nA2 999 999 999\nB 7500 500 0\nB2 7505 505 0\nC 500 7500 0\nD 7500 7500 0
        NEXT 1000 999 999\nDEEP 100 100 1000

        """,
    )
    write_file(
      "arrivals",
      """
        QUIET unheard
        TWO A 11.28167\nTWO A2 11.28167\nTWO B 11.39953\nTWO B2 11.39953
        THREE A 21.28167\nTHREE A2 21.28167\nTHREE B 21.39953\nTHREE C 21.15235
        FOUR A 31.47194\nFOUR A2 31.50194\nFOUR B 31.82218\nFOUR B2 31.81218
        FOUR C 30.91657\nFOUR D 31.47194
        TWINS A2 41.47194\nTWINS B2 41.82218\nTWINS C 40.91657\nTWINS D 41.47194
        CLOSE A2 51.32442\nCLOSE NEXT 51.17652\nCLOSE DEEP 51.11578
        CLOSE B 50.90152\nCLOSE C 51.64456\nCLOSE D 51.32442
        ONE A 60.57112\nONE A2 60.57112
        FOUR unheard

        """,
    )
    expect_list(
      "locate times arrivals",
      """
        # event x y z origin rms stations
        QUIET unlocated 0
        TWO unlocated 2
        THREE unlocated 3
        FOUR 2500 5500 1500 30.00333 0.01247 4
        TWINS 2500 5500 1500 40.00000 0.00000 4
        CLOSE 5500 2500 2500 50.00000 0.00000 6
        ONE unlocated 1

        """,
    )

    expect_list(
      "locate times arrivals --min-stations 5",
      """
        # event x y z origin rms stations
        QUIET unlocated 0
        TWO unlocated 2
        THREE unlocated 3
        FOUR unlocated 4
        TWINS unlocated 4
        CLOSE 5500 2500 2500 50.00000 0.00000 6
        ONE unlocated 1

        """,
    )
  })
}

test "an event is located just if enough places heard it, wherever the stations are" (seed: u32)
    with scenarios {
  set_time_limit(120s)
  var rng = random.new(seed)
  [nx, ny, nz] = odd_sides[rng.below(odd_sides.size)]
  (size, minimum) = (nx * ny * nz, 4 + rng.below(2))

  // A station is in one of a few cells, or its grid has no 0. Some cells are 64 depths apart.
  cells = [0, 1 % size, nx * ny * 64 % size, size - 1, rng.below(size), rng.below(size)]
  homes = List.filled_by(10, _ => cells.get(rng.below(cells.size + 1)).map(cell => Int(cell)))
  grids = homes.map(home => {
    List.filled_by(size, index => u32(if home == index { 0 } else { 1 + rng.below(9000) }))
  })

  var arrivals = "", expected = "# event x y z origin rms stations\n"
  for heard in 1..=homes.size {
    picks = rng.sample(List.filled_by(homes.size, station => u32(station)), heard)
      .map(station => Pick { station, time: u32(10_000 + rng.below(9000)) })
    for pick in picks {
      arrivals.add("E{heard} {station_name(pick.station)} 0.{pick.time}\n")
    }

    places = Set.of(picks.filter_map(pick => homes[pick.station])).size
      + picks.count(pick => homes[pick.station] is none)
    line = plain.line(Shape { nx, ny, nz, spacing: 2 }, grids, picks, places, minimum)
    expected.add("E{heard} {line}\n")
  }

  with_tool(() => {
    write_times([nx, ny, nz], grids)
    write_file("arrivals", arrivals)
    expect_list("locate times arrivals --min-stations {minimum}", expected)
  })
}

test "stations whose grids have no 0 count separately, even if the grids match" with scenarios {
  with_tool(() => {
    write_times(
      [5, 1, 1],
      [[0, 25, 50, 75, 100], [100, 75, 50, 25, 0], [30, 5, 30, 55, 80], [30, 5, 30, 55, 80]],
    )
    write_file("arrivals", "E1 A 1.00050\nE1 B 1.00050\nE1 C 1.00030\nE1 D 1.00030\n")
    expect_list(
      "locate times arrivals",
      "# event x y z origin rms stations\nE1 5 1 1 1.00000 0.00000 4\n",
    )
  })
}

// The names e1 and E1 differ only in case, and LINE's stations are all in a line.
const mixed_endings = """
  Zürich NW -6.89141\re1 NW 0.13113\r\nBOTH NW 9.47216\nE1 NW 12.33808\rZürich NE -7.01528\r
  e1 NE 0.23203\nBOTH NE 9.22666\rE1 NE 12.32782\r\nZürich SW -6.93257
  e1 SW 0.18545\rBOTH SW 9.41307\r\nE1 SW 12.28430\nZürich SE -7.08728\re1 SE 0.27412\r
  BOTH SE 9.22709\nZürich MID -7.11152\rLINE MID 5.17574\r\ne1 MID 0.08216
  BOTH MID 9.25758\rZürich WELL -7.14937\r\nLINE L1 5.37822\nLINE L2 5.26746\rLINE L3 5.10000\r
  LINE L4 5.16263

  """

test "events are told apart byte for byte, whatever their lines end in" with scenarios {
  with_tool(() => {
    prepare_small_cells()
    write_file("arrivals", mixed_endings)
    expect_list(
      "locate times arrivals",
      """
        # event x y z origin rms stations
        Zürich 812.5 562.5 312.5 -7.29956 0.00064 6
        e1 312.5 312.5 437.5 -0.10023 0.00138 5
        BOTH 1062.5 437.5 437.5 9.02541 0.02088 5
        E1 unlocated 3
        LINE 812.5 187.5 62.5 5.00000 0.00000 5

        """,
    )
  })
}

test "a pick error shows that stations in a line fit two places" with scenarios {
  with_tool(() => {
    prepare_small_cells()
    write_file("arrivals", mixed_endings)
    expect_list(
      "-j 3 locate times arrivals --pick-error 2e-3",
      """
        # event x y z origin rms stations cells x0 y0 z0 x1 y1 z1 flags aside
        Zürich 812.5 562.5 312.5 -7.29956 0.00064 6 1 750 500 250 875 625 375 -
        e1 312.5 312.5 437.5 -0.10023 0.00138 5 1 250 250 375 375 375 500 -
        BOTH 1062.5 437.5 437.5 9.02541 0.02088 5 1 1000 375 375 1125 500 500 edge,poor
        E1 unlocated 3
        LINE 812.5 187.5 62.5 5.00000 0.00000 5 2 750 125 0 875 750 125 -

        """,
    )
  })
}
