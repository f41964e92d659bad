const shape = Shape { nx: 4, ny: 3, nz: 2, spacing: 100 }

test "a station is in the cell that holds its position" {
  expect parse("A 0 99 100\nB 399 299 199", shape) == [
    Station { name: "A", cell: Cell { x: 0, y: 0, z: 1 } },
    Station { name: "B", cell: Cell { x: 3, y: 2, z: 1 } },
  ]
}

test "each mistake is named" {
  (text, message) = each(
    ("# none yet", "there are no stations"),
    ("A 0 0", "line 1: expected NAME X Y Z"),
    ("A 0 300 0", "line 1: y must be a whole number from 0 to 299, not 300"),
    ("A 0 0 -1", "line 1: z must be a whole number from 0 to 199, not -1"),
    ("A 0 0 0\nA 1 1 1", "line 2: station A is listed twice"),
  )

  _ = parse(text, shape) catch e {
    expect e.message == message
    return
  }

  panic("it was accepted")
}
