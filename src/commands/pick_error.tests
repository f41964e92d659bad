// The regions, flags and bad picks of `locate --pick-error`.
import random
import server/scenarios { run_command, write_file }
import ./tool { expect_list, prepare, prepare_cable, with_tool, write_times }
import /src/grid { Cell, Shape }
import /src/misfit { Pick }
import /src/plain { station_name }

// Events with good picks, late ones and too few.
fn prepare_mixed_events() {
  prepare(
    "grid 12 12 6 1000\nlayer 0 4000\nlayer 2000 6000\n",
    """
      A 500 500 0\nA2 507 500 0\nB 11500 1500 0\nC 1500 11500 0\nD 10500 10500 0
      E 5500 6500 0\nF 6500 500 0\nG 500 5500 0
      H 11500 6500 0\nI 6500 11500 0\nMINE 8500 3500 3500

      """,
  )
  write_file(
    "arrivals",
    """
      GOOD A 11.811\nGOOD B 12.008\nGOOD C 11.281\nGOOD D 11.575\nGOOD E 10.657\nGOOD F 11.638
      GOOD G 11.163
      TOP A 22.080\nTOP B 21.742\nTOP C 22.087\nTOP D 21.734\nTOP E 20.418\nTOP MINE 21.016
      LOOSE A 31.571\nLOOSE B 31.609\nLOOSE C 31.832\nLOOSE D 31.808
      SIDE A 41.880\nSIDE B 42.829\nSIDE C 40.970\nSIDE D 42.287\nSIDE E 41.457\nSIDE G 40.876
      LATE A 51.794\nLATE B 51.283\nLATE C 52.009\nLATE D 53.554\nLATE E 50.902\nLATE F 51.081
      LATE G 51.557
      TWIN A 61.813\nTWIN A2 61.032\nTWIN B 61.849\nTWIN C 61.842\nTWIN D 61.812\nTWIN E 60.417
      FIVE A 71.807\nFIVE A2 71.807\nFIVE B 71.833\nFIVE C 72.433\nFIVE D 71.814\nFIVE E 70.419
      THREE A 81.658\nTHREE B 82.200\nTHREE C 81.412\nTHREE D 81.668\nTHREE E 80.552\nTHREE F 81.487
      THREE G 81.083\nTHREE H 80.021\nTHREE I 82.038\nTHREE MINE 80.963
      MANY A 91.662\nMANY B 92.199\nMANY C 91.405\nMANY D 91.661\nMANY E 90.541\nMANY F 91.018
      MANY G 91.080\nMANY H 90.025\nMANY I 92.012\nMANY MINE 90.969
      FEW A 101.658\nFEW A2 101.671\nFEW B 101.911\nFEW C 101.404

      """,
  )
}

test "without a pick error, every arrival is used and nothing is flagged" with scenarios {
  with_tool(() => {
    prepare_mixed_events()
    expect_list(
      "locate times arrivals",
      """
        # event x y z origin rms stations
        GOOD 4500 7500 2500 10.00333 0.00925 7
        TOP 6500 5500 500 19.99668 0.00852 6
        LOOSE 5500 4500 4500 29.93946 0.00318 4
        SIDE 500 8500 1500 40.00008 0.01103 6
        LATE 5500 2500 500 50.15793 0.50484 7
        TWIN 4500 4500 500 59.79987 0.24527 5
        FIVE 5500 4500 500 70.02265 0.17483 5
        THREE 5500 6500 2500 79.99600 0.52141 10
        MANY 6500 5500 500 89.78954 0.50998 10
        FEW unlocated 3

        """,
    )
  })
}

test "with a huge pick error, the region is the whole grid" with scenarios {
  with_tool(() => {
    prepare_mixed_events()
    expect_list(
      "locate times arrivals --pick-error 100",
      """
        # event x y z origin rms stations cells x0 y0 z0 x1 y1 z1 flags aside
        GOOD 4500 7500 2500 10.00333 0.00925 7 864 0 0 0 12000 12000 6000 edge
        TOP 6500 5500 500 19.99668 0.00852 6 864 0 0 0 12000 12000 6000 edge
        LOOSE 5500 4500 4500 29.93946 0.00318 4 864 0 0 0 12000 12000 6000 edge
        SIDE 500 8500 1500 40.00008 0.01103 6 864 0 0 0 12000 12000 6000 edge
        LATE 5500 2500 500 50.15793 0.50484 7 864 0 0 0 12000 12000 6000 edge
        TWIN 4500 4500 500 59.79987 0.24527 5 864 0 0 0 12000 12000 6000 edge
        FIVE 5500 4500 500 70.02265 0.17483 5 864 0 0 0 12000 12000 6000 edge
        THREE 5500 6500 2500 79.99600 0.52141 10 864 0 0 0 12000 12000 6000 edge
        MANY 6500 5500 500 89.78954 0.50998 10 864 0 0 0 12000 12000 6000 edge
        FEW unlocated 3

        """,
    )
  })
}

test "a pick error that isn't in range is refused by name" with scenarios {
  value = each("0", "0.000004", "100.00001", "-1", "nan", "soon")
  with_tool(() => {
    prepare_mixed_events()
    result = run_command("locate times arrivals --pick-error {value}")
    expect result.exit_code == 2 and result.stdout == "" and result.stderr.contains("--pick-error")
  })
}

test "a loose position has a larger box, and a poor one is flagged" with scenarios {
  with_tool(() => {
    prepare_mixed_events()
    list = run_command("locate times arrivals --pick-error 0.03").stdout
    expect list.contains(
      "LOOSE 5500 4500 4500 29.93946 0.00318 4 5 5000 4000 1000 6000 5000 6000 edge\n"
    )
    expect list.contains(
      "FIVE 5500 4500 500 70.02265 0.17483 5 2 5000 4000 0 7000 5000 1000 poor\n"
    )
  })
}

test "up to three bad picks are set aside, and named" with scenarios {
  with_tool(() => {
    prepare_mixed_events()
    expect_list(
      "locate times arrivals --pick-error 0.03",
      """
        # event x y z origin rms stations cells x0 y0 z0 x1 y1 z1 flags aside
        GOOD 4500 7500 2500 10.00333 0.00925 7 2 4000 7000 2000 5000 8000 4000 -
        TOP 6500 5500 500 19.99668 0.00852 6 1 6000 5000 0 7000 6000 1000 -
        LOOSE 5500 4500 4500 29.93946 0.00318 4 5 5000 4000 1000 6000 5000 6000 edge
        SIDE 500 8500 1500 40.00008 0.01103 6 1 0 8000 1000 1000 9000 2000 edge
        LATE 7500 4500 2500 49.99514 0.00482 6 3 7000 4000 2000 8000 5000 5000 - D
        TWIN 5500 5500 1500 59.99677 0.00825 5 1 5000 5000 1000 6000 6000 2000 - A2
        FIVE 5500 4500 500 70.02265 0.17483 5 2 5000 4000 0 7000 5000 1000 poor
        THREE 4500 6500 2500 80.00102 0.00810 7 1 4000 6000 2000 5000 7000 3000 - H I B
        MANY 6500 5500 500 89.78954 0.50998 10 1 6000 5000 0 7000 6000 1000 poor
        FEW unlocated 3

        """,
    )
  })
}

test "setting picks aside leaves the user's minimum" with scenarios {
  with_tool(() => {
    prepare_mixed_events()
    expect_list(
      "locate times arrivals --pick-error 0.03 --min-stations 7",
      """
        # event x y z origin rms stations cells x0 y0 z0 x1 y1 z1 flags aside
        GOOD 4500 7500 2500 10.00333 0.00925 7 2 4000 7000 2000 5000 8000 4000 -
        TOP unlocated 6
        LOOSE unlocated 4
        SIDE unlocated 6
        LATE 5500 2500 500 50.15793 0.50484 7 1 5000 2000 0 6000 3000 1000 poor
        TWIN unlocated 5
        FIVE unlocated 5
        THREE 4500 6500 2500 80.00102 0.00810 7 1 4000 6000 2000 5000 7000 3000 - H I B
        MANY 6500 5500 500 89.78954 0.50998 10 1 6000 5000 0 7000 6000 1000 poor
        FEW unlocated 3

        """,
    )
  })
}

test "clocks that are far off and a cable's late channel are set aside" with scenarios {
  set_time_limit(120s)
  with_tool(() => {
    prepare_cable()
    write_file(
      "far",
      """
        HOUR A 7201.843\nHOUR B 3601.663\nHOUR C 7201.167\nHOUR D 7201.169\nHOUR E 3600.520
        HOUR F 7201.407\nHOUR G 3601.184\nHOUR H 7201.264\nHOUR I 7200.916
        GPS A 7301.374\nGPS B 7301.890\nGPS C 7319.901\nGPS D 7302.205\nGPS E 7301.250
        GPS F 7301.235\nGPS G 7301.201\nGPS H 7302.034\nGPS I 7302.001
        CABLE L0 7401.458\nCABLE L1 7401.452\nCABLE L2 7401.471\nCABLE L3 7401.472
        CABLE L4 7401.464\nCABLE L5 7401.241\nCABLE L6 7401.246\nCABLE L7 7404.252
        CABLE L8 7401.258\nCABLE L9 7401.245\nCABLE L10 7401.008\nCABLE L11 7401.045
        CABLE L12 7401.013\nCABLE L13 7401.032\nCABLE L14 7401.012\nCABLE L15 7400.902
        CABLE L16 7400.890\nCABLE L17 7400.905\nCABLE L18 7400.951\nCABLE L19 7400.901
        CABLE L20 7400.796\nCABLE L21 7400.764\nCABLE L22 7400.779\nCABLE L23 7400.794
        CABLE L24 7400.782\nCABLE L25 7400.701\nCABLE L26 7400.697\nCABLE L27 7400.680
        CABLE L28 7400.704\nCABLE L29 7400.683\nCABLE L30 7400.812\nCABLE L31 7400.776
        CABLE L32 7400.794\nCABLE L33 7400.784\nCABLE L34 7400.798\nCABLE L35 7400.892
        CABLE L36 7400.917\nCABLE L37 7400.900\nCABLE L38 7400.920\nCABLE L39 7400.911

        """,
    )
    expect_list(
      "locate times far --pick-error 0.03",
      """
        # event x y z origin rms stations cells x0 y0 z0 x1 y1 z1 flags aside
        HOUR 4500 6500 2500 7199.99774 0.01397 6 3 4000 6000 2000 5000 7000 5000 edge E G B
        GPS 2500 2500 1500 7300.00704 0.01697 8 1 2000 2000 1000 3000 3000 2000 - C
        CABLE 6500 5500 2500 7400.00089 0.01452 8 5 6000 1000 2000 7000 6000 5000 edge L7

        """,
    )
  })
}

test "a sum just at a limit is within it, and a tie goes to the first station" with scenarios {
  with_tool(() => {
    var times = copy "quake-times 3 1 1 10 U T S R Q P\n".bytes
    for time in [40, 42, 80, 40, 42, 20, 40, 38, 80, 40, 38, 20, 40, 40, 80, 40, 40, 20] {
      times.put_le32(u32(time))
    }

    write_file("times", times)
    write_file(
      "arrivals",
      """
        RIM P 1.00040\nRIM Q 1.00040\nRIM R 1.00040\nRIM S 1.00040\nRIM T 1.00040\nRIM U 1.00036
        PAST P 1.00040\nPAST Q 1.00040\nPAST R 1.00040\nPAST S 1.00040\nPAST T 1.00040
        PAST U 1.00035
        LIMIT P 1.00040\nLIMIT Q 1.00044\nLIMIT R 1.00042\nLIMIT S 1.00040\nLIMIT T 1.00040
        LIMIT U 1.00034
        OVER P 1.00040\nOVER Q 1.00046\nOVER R 1.00040\nOVER S 1.00035\nOVER T 1.00040
        OVER U 1.00040
        TIE P 1.00046\nTIE Q 1.00034\nTIE R 1.00040\nTIE S 1.00040\nTIE T 1.00040\nTIE U 1.00040

        """,
    )
    expect_list(
      "locate times arrivals --pick-error 0.00002",
      """
        # event x y z origin rms stations cells x0 y0 z0 x1 y1 z1 flags aside
        RIM 5 5 5 0.99999 0.00001 6 2 0 0 0 20 10 10 edge
        PAST 5 5 5 0.99999 0.00002 6 1 0 0 0 10 10 10 edge
        LIMIT 5 5 5 1.00000 0.00003 6 1 0 0 0 10 10 10 edge
        OVER 15 5 5 0.99999 0.00002 5 2 0 0 0 20 10 10 edge Q
        TIE 5 5 5 1.00001 0.00002 5 2 0 0 0 20 10 10 edge Q

        """,
    )
  })
}

test "with a pick error, each line is what the rules give by trying every cell" (seed: u32)
    with scenarios {
  set_time_limit(120s)
  var rng = random.new(seed)
  [nx, ny, nz] = [[1, 1, 1], [5, 4, 3], [9, 9, 2], [3, 3, 17]][rng.below(4)]
  shape = Shape { nx, ny, nz, spacing: 2 }
  (e, minimum) = ([1, 3, 40, 300][rng.below(4)], [4, 4, 5, 6, 8][rng.below(5)])

  // Some stations share a cell, and some have no 0.
  var grids = List<List<u32>>()
  for _ in 0..11 {
    (home, delay) = (shape.cell_at(rng.below(nx * ny * nz)), Int(rng.below(4) == 0))
    times = List.filled_by(nx * ny * nz, index => {
      Cell { x, y, z } = shape.cell_at(index)
      u32(
        delay + (10_000 * ((x - home.x).pow(2) + (y - home.y).pow(2) + (z - home.z).pow(2))).isqrt()
      )
    })

    grids.push(if rng.below(5) == 0 { grids.first() else times } else { times })
  }

  var arrivals = ""
  var expected = "# event x y z origin rms stations cells x0 y0 z0 x1 y1 z1 flags aside\n"
  for heard in 3..=grids.size {
    source = rng.below(nx * ny * nz)
    picks = rng.sample(List.filled_by(grids.size, station => u32(station)), heard).map(station => {
      error = if rng.below(5) == 0 { rng.below(40 * e) - 20 * e } else { rng.below(2 * e) }
      Pick { station, time: u32(50_000 + grids[station][source] + error) }
    })

    for pick in picks {
      arrivals.add("E{heard} {station_name(pick.station)} 0.{pick.time}\n")
    }

    expected.add("E{heard} {plain.appraised_line(shape, grids, picks, e, minimum)}\n")
  }

  with_tool(() => {
    write_times([nx, ny, nz], grids)
    write_file("arrivals", arrivals)
    expect_list("locate times arrivals --pick-error {e}e-5 --min-stations {minimum}", expected)
  })
}
