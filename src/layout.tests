type Small = Int where 0 <= it < 6
type Length = Int where 20 <= it <= 300

fn overlap(a: Rect, b: Rect) -> Bool {
  a.x < b.x + b.width and b.x < a.x + a.width and a.y < b.y + b.height and b.y < a.y + a.height
}

fn is_on_edge(x: Int, y: Int, rect: Rect) -> Bool {
  rect.x <= x <= rect.x + rect.width and (y == rect.y or y == rect.y + rect.height)
}

test "blocks stay apart and in view, and arrows join their ends without crossing a block" (
  shapes: [(Small, Length, Length); 6],
  pairs: List<(Small, Small)>,
) {
  blocks = shapes.map(((row, width, height)) => Block { row, width, height })
  arrows = pairs
    .filter(((from, to)) => blocks[from].row != blocks[to].row)
    .map(((from, to)) => Arrow { from, to })
  layout = arrange(blocks, arrows)
  for at, rect in layout.rects {
    expect 0 <= rect.x <= layout.width - rect.width and 0 <= rect.y <= layout.height - rect.height
    expect not layout.rects[..at].any(other => overlap(rect, other))
  }

  for at, route in layout.routes {
    (first, last) = (route[0], route[route.size - 1])
    expect is_on_edge(first.x, first.from_y, layout.rects[arrows[at].from])
    expect is_on_edge(last.x, last.to_y, layout.rects[arrows[at].to])
    for leg in route {
      line = Rect {
        x: leg.x,
        y: min(leg.from_y, leg.to_y),
        width: 1,
        height: (leg.to_y - leg.from_y).abs(),
      }

      expect 0 <= leg.x < layout.width and not layout.rects.any(rect => overlap(rect, line))
    }
  }
}

fn arranged(rows: [Size], arrows: [(Size, Size)]) -> Layout {
  arrange(
    rows.map(row => Block { row, width: 100, height: 50 }),
    arrows.map(((from, to)) => Arrow { from, to }),
  )
}

test "a simple chain is a straight line" {
  expect arranged([0, 1, 2], [(0, 1), (1, 2)]).routes.all(route => route.all(leg => leg.x == 50))
}

test "a block is centered between the two that lead to it" {
  expect arranged([0, 0, 1], [(0, 2), (1, 2)]).rects.map(rect => rect.x) == [0, 128, 64]
}

test "arrows that needn't cross don't" {
  rects = arranged([0, 0, 1, 1], [(0, 2), (0, 3), (1, 2)]).rects
  expect (rects[0].x < rects[1].x) == (rects[3].x < rects[2].x)
}
