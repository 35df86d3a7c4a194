import ./reader

fn columns_of(bars: [Str]) -> List<Column> {
  line_up(bars.map(bar => copy reader.read_bars(bar)[0].marks))
}

test "thirds against halves meet only on the beat" {
  expect columns_of(["d,r,m : f", "d.r : m"]) == [
    Column { tick: 0, cells: [:begins(0), :begins(0)] },
    Column { tick: 4, cells: [:begins(1), :goes_on(0)] },
    Column { tick: 6, cells: [:goes_on(1), :begins(1)] },
    Column { tick: 8, cells: [:begins(2), :goes_on(1)] },
    Column { tick: 12, cells: [:begins(3), :begins(2)] },
  ]
}

test "a short bar isn't stretched to fit" {
  expect columns_of(["d", "0 : r"]) == [
    Column { tick: 0, cells: [:begins(0), :begins(0)] },
    Column { tick: 12, cells: [:ended, :begins(1)] },
  ]
}
