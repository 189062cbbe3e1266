const left = Label { x: 2, y: 2, width: 5 }
const middle = Label { x: 12, y: 2, width: 5 }
const right = Label { x: 22, y: 2, width: 5 }

test "neighbors are joined by a straight line" {
  var board = Board.new(30, 5, [left, middle])
  wire = board.connect(left, middle)
  expect wire == List.filled_by(7, i => Cell { x: 6 + i, y: 2 })
}

test "a wire goes around a label that's in the way, and keeps off other wires" {
  var board = Board.new(30, 5, [left, middle, right])
  taken = board.connect(left, middle) + board.connect(middle, right)
  wire = board.connect(left, right)
  expect left.has(wire[0]) and right.has(wire[wire.size - 1])
  expect not wire[1..wire.size - 1].any(cell => middle.has(cell) or taken.has(cell))
  expect not board.has_overlap
}

test "wires overlap when there's no other way, and the board says so" {
  var board = Board.new(30, 5, [left, right])
  for _ in 0..20 {
    expect right.has(board.connect(left, right).last() else panic("it's empty"))
  }

  expect board.has_overlap
}
