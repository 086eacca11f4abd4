import test_tabs { BrowserTab, css, open_tab }

with test_tabs

// Reads a point such as "-1.000,1.700" as the place that it's nearest to.
fn nearest_place(point: Str) -> Int {
  [x, y] = point.split(',').list().filter_map(it => it.to_float()) else panic("not a point")
  y.round().to_int_clamped(0, 3) * 2 + (if x < 0.0 { 0 } else { 1 })
}

fn drawn_arrows(tab: BrowserTab, name: Str) -> List<(Int, Int)> {
  List.filled_by(tab.count(css("#figure-{name} polyline")), index => {
    line = tab.attribute(css("#figure-{name} polyline:nth-of-type({index + 1})"), "points") else ""
    points = line.split(' ').list()
    (nearest_place(points[0]), nearest_place(points[points.size - 1]))
  })
}

test "each of the dance's figures is drawn with an arrow from where a dancer is to where they go" {
  tab = open_tab("/")
  expect tab.texts(css(".repertoire h3"))
    == ["Strip the willow", "Half star", "Half reel", "Long corners"]
  expect drawn_arrows(tab, "willow") == [(0, 5), (1, 4), (2, 0), (3, 1), (4, 2), (5, 3)]
  expect tab.count(css("#figure-willow .swap")) == 0
  expect drawn_arrows(tab, "reel") == [(0, 4), (1, 5)]
  expect tab.count(css("#figure-reel .swap")) == 2 and tab.count(css("#figure-reel .still")) == 2
}
