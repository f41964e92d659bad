// Arrivals that come more than once, as they do in exports that overlap.
import server/scenarios { write_file }
import ./tool { expect_error, expect_list, prepare, prepare_cable, prepare_row, with_tool }

// A and A2 share a cell.
fn prepare_ten_stations() {
  prepare(
    "grid 10 10 5 1000\nlayer 0 4000\nlayer 2000 6000\n",
    """
      A 500 500 0\nA2 520 500 0\nB 9500 1500 0\nC 1500 9500 0\nD 8500 8500 0
      E 4500 5500 0\nF 5500 500 0\nG 500 4500 0\nH 9500 5500 0\nI 5500 9500 0

      """,
  )
}

test "exports that overlap can be joined" with scenarios {
  with_tool(() => {
    prepare_ten_stations()
    write_file(
      "joined",
      """
        # first day
        DUSK A 86001.572\nDUSK B 86001.765\nDUSK C 86001.034\nDUSK D 86001.337\nDUSK E 86000.656
        DUSK F 86001.483
        MIDNIGHT A 86400.721\nMIDNIGHT B 86400.106\nMIDNIGHT C 86400.947\nMIDNIGHT D 86400.483
        # second day
        MIDNIGHT\tB   86400.10600\nMIDNIGHT\tC   86400.94700\nMIDNIGHT\tD   86400.48300
        MIDNIGHT\tE   86399.90300\nMIDNIGHT\tG   86400.55700
        DAWN\tB   86901.45600\nDAWN\tC   86901.46600\nDAWN\tD   86901.45200\nDAWN\tE   86900.67200
        DAWN\tF   86901.15400
        MIDNIGHT B 86400.106  # checked
        DUSK A 86001.572

        """,
    )
    expect_list(
      "locate times joined",
      """
        # event x y z origin rms stations
        DUSK 3500 6500 2500 86000.00573 0.00650 6
        MIDNIGHT 6500 3500 1500 86398.99558 0.00915 6
        DAWN 4500 4500 3500 86899.99749 0.00504 5

        """,
    )
  })
}

test "a repeat doesn't count as another station" with scenarios {
  with_tool(() => {
    prepare_ten_stations()
    write_file(
      "counts",
      """
        FEW A 11.651\nFEW B 11.388\nFEW C 11.408\nFEW A 11.651\nFEW B 11.388\nFEW C 11.408
        FEW A 11.651\nFEW B 11.388\nFEW C 11.408
        FOUR B 22.192\nFOUR C 20.741\nFOUR D 21.580\nFOUR E 20.910
        TWIN A 31.889\nTWIN A2 31.889\nTWIN B 31.415\nTWIN C 31.411\nTWIN D 30.902\nTWIN E 30.775
        ECHO B 22.192\nECHO C 20.741\nECHO D 21.580\nECHO E 20.910
        QUIET unheard
        TWIN E 30.775\nTWIN D 30.902\nTWIN C 31.411\nTWIN B 31.415\nTWIN A2 31.889\nTWIN A 31.889
        FOUR B 22.192\nFOUR C 20.741
        QUIET unheard

        """,
    )
    expect_list(
      "locate times counts",
      """
        # event x y z origin rms stations
        FEW unlocated 3
        FOUR 2500 7500 1500 19.99677 0.01054 4
        TWIN 6500 6500 2500 29.99694 0.00407 5
        ECHO 2500 7500 1500 19.99677 0.01054 4
        QUIET unlocated 0

        """,
    )
    expect_list(
      "locate times counts --min-stations 5",
      """
        # event x y z origin rms stations
        FEW unlocated 3
        FOUR unlocated 4
        TWIN 6500 6500 2500 29.99694 0.00407 5
        ECHO unlocated 4
        QUIET unlocated 0

        """,
    )
  })
}

test "a bad pick that's repeated is set aside once" with scenarios {
  with_tool(() => {
    prepare_ten_stations()
    write_file(
      "bad",
      """
        LATE A 51.648\nLATE B 51.143\nLATE C 51.654\nLATE D 52.686\nLATE E 50.786\nLATE F 51.079
        LATE G 51.352
        THREE A 61.645\nTHREE B 62.329\nTHREE C 61.145\nTHREE D 61.170\nTHREE E 60.531
        THREE F 61.399\nTHREE G 61.173\nTHREE H 60.045\nTHREE I 61.327
        FIVE A 71.704\nFIVE B 71.434\nFIVE C 72.308\nFIVE D 71.415\nFIVE E 70.563
        LATE D 52.686\nLATE D 52.686\nLATE D 52.686
        THREE H 60.045\nTHREE H 60.045\nTHREE B 62.329
        FIVE A 71.704\nFIVE B 71.434
        LATE A 51.648\nLATE B 51.143\nLATE C 51.654\nLATE D 52.686\nLATE E 50.786\nLATE F 51.079
        LATE G 51.352

        """,
    )
    expect_list(
      "locate times bad --pick-error 0.03",
      """
        # event x y z origin rms stations cells x0 y0 z0 x1 y1 z1 flags aside
        LATE 6500 4500 2500 49.99488 0.00813 6 2 6000 4000 2000 7000 5000 4000 - D
        THREE 4500 6500 2500 59.99157 0.00375 6 2 4000 6000 2000 5000 7000 4000 - H B I
        FIVE 5500 3500 500 70.09078 0.19592 5 1 5000 3000 0 6000 4000 1000 poor

        """,
    )
  })
}

test "a wrong line's number counts the repeats before it" with scenarios {
  with_tool(() => {
    prepare_ten_stations()
    write_file(
      "wrong",
      """
        DUSK A 86001.572\nDUSK B 86001.765\nDUSK C 86001.034\nDUSK A 86001.572\nDUSK B 86001.765
        DUSK C 86001.034\nDUSK C 86001.034s\nDUSK D 86001.337\nDUSK E 86000.656\nDUSK F 86001.483

        """,
    )
    expect_error(
      "locate times wrong",
      1,
      "wrong: line 7: a time must be seconds from -10000000000 to 10000000000, not 86001.034s",
    )
  })
}

test "two times for one event at one station refuse the file" with scenarios {
  with_tool(() => {
    prepare_row()
    write_file("arrivals", "one A 1\none A 1\none B 1\none A 1.2\n")
    expect_error(
      "locate times arrivals{each("", " --pick-error 0.03")}",
      1,
      "arrivals: line 4: one already has an arrival at this station, at a different time",
    )
  })
}

test "a time that's rounded to fewer places isn't a repeat" with scenarios {
  set_time_limit(120s)
  with_tool(() => {
    prepare_cable()
    write_file("rounded", "E1 A 11.811\nE1 B 11.402\nE1 A 11.81100\nE1 A 11.81\n")
    expect_error(
      "locate times rounded",
      1,
      "rounded: line 4: E1 already has an arrival at this station, at a different time",
    )
  })
}

test "a time with many decimals is repeated by its nearest tick" with scenarios {
  with_tool(() => {
    prepare_row()
    write_file(
      "unix",
      """
        ONE A 1700000000.1234849\nONE A 1700000000.12348
        LONG A 1700000001.4168449999999999999999999\nLONG A 1700000001.41684
        HALF A 1700000000.123485\nHALF A 1700000000.12349
        EARLY A -0.000005\nEARLY A -0.00001
        SHORT A 1e3\nSHORT A 1000

        """,
    )
    expect_list(
      "locate times unix",
      """
        # event x y z origin rms stations
        ONE unlocated 1
        LONG unlocated 1
        HALF unlocated 1
        EARLY unlocated 1
        SHORT unlocated 1

        """,
    )
  })
}

test "Unix times with many decimals locate an event, and are used once" with scenarios {
  set_time_limit(120s)
  with_tool(() => {
    prepare_cable()
    write_file(
      "unix",
      """
        UNIX A 1700000001.6263749\nUNIX B 1700000001.68240499\nUNIX C 1700000001.173044999
        UNIX D 1700000001.4168449999999999999999999\nUNIX E 1700000000.5322649
        UNIX F 1700000001.32179499\nUNIX A 1700000001.62637\nUNIX B 1700000001.68240
        UNIX C 1700000001.17304\nUNIX D 1700000001.41684\nUNIX E 1700000000.53226
        UNIX F 1700000001.32179

        """,
    )
    expect_list(
      "locate times unix",
      """
        # event x y z origin rms stations
        UNIX 3500 5500 2500 1699999999.99939 0.00491 6

        """,
    )
  })
}
