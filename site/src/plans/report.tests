// A long table draws only the rows in view, so these check that none is out of reach.
import test_tabs { BrowserTab, css }
import ../pages { open_with, rows, save_plan }
import ../rules/fixtures { anna, bernd, border }
import ../rules/region { Engineer, Region, Site }

with test_tabs

const window_height = 800.0

// An upright sheet, inside margins of a centimeter, in pixels.
const a4_width = 718
const a4_height = 1047

// Some names wrap, so that the rows differ in height.
fn customer(number: Size) -> Text {
  "Customer {number}{" with a longer name".repeat(number % 3)}"
}

// Bernd draws in every site. The rest of the team have no training, and only lengthen their table.
fn open_long_plan(site_count: Size, team_size: Size = 2) -> BrowserTab {
  trainees = List.filled_by(team_size - 2, i => {
    Engineer { ..anna, id: 100 + i, name: "Trainee {i}", training: [] }
  })

  sites = List.filled_by(site_count, i => Site { ..border, id: i, name: customer(i) })
  tab = open_with(Region([anna, Engineer { ..bernd, pull: 13 }] + trainees, sites))
  save_plan(tab)
  tab.click("View")
  tab
}

fn expected_rows(site_count: Size) -> List<Text> {
  List.filled_by(site_count, i => "{customer(i)} | Anna Adler | Bernd Busch | 1 | 300 h | +17 h")
}

// A box that's smaller than its table scrolls on a screen, but cuts the table off on paper.
fn is_cut_off(tab: BrowserTab, table: Str) -> Bool {
  inner = tab.bounding_box(css("{table} table"))
  tab.bounding_boxes(css(":has({table}), {table}, {table} :has(table)")).any(outer => {
    outer.x + outer.width < inner.x + inner.width or outer.y + outer.height < inner.y + inner.height
  })
}

test "scrolling through a long plan shows every reassignment" {
  set_time_limit(120s)
  tab = open_long_plan(400)
  var seen = List<Text>()
  loop {
    for row in rows(tab, ".handovers") {
      if not seen.has(row) { seen.push(row) }
    }

    top = tab.bounding_box(css(".handovers table")).y
    tab.scroll_by(css(".report"), 0.0, 600.0)
    if tab.bounding_box(css(".handovers table")).y == top { break }
  }

  expect seen == expected_rows(400)
  last = tab.bounding_box(css(".handovers tr", showing: "Customer 399"))
  expect 0.0 <= last.y and last.y + last.height <= window_height
}

test "a long plan is printed with every reassignment and workload, and no column is cut off" {
  set_time_limit(120s)
  site_count = each(100, 400)
  tab = open_long_plan(site_count, team_size: 60)
  tab.resize(a4_width, a4_height)
  tab.set_printing(true)
  expect rows(tab, ".handovers") == expected_rows(site_count)
  expect tab.texts(css(".workloads .person"))
    == ["Anna Adler", "Bernd Busch"] + List.filled_by(58, i => "Trainee {i}")
  expect tab.texts(css(".figure"))[3] == "{site_count} of {site_count}"
  expect not is_cut_off(tab, ".handovers") and not is_cut_off(tab, ".workloads")
}

test "a long plan's CSV file has every reassignment" {
  set_time_limit(120s)
  tab = open_long_plan(400)
  tab.click("Handovers as CSV")
  expect tab.downloads()[0].text().lines()[1..].map(line => "{line}")
    == List.filled_by(400, i => "{customer(i)};Anna Adler;Bernd Busch;1;300;17")
}
