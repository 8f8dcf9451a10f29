// Which of the page's tabs is showing.

pub table Screen | title: Str {
  map            | "Map"
  sites          | "Sites"
  engineers      | "Engineers"
  plans          | "Plans"
}

pub var showing = Screen.map

pub fn show(screen: Screen) { @showing = screen }
