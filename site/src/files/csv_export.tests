import ../rules/fixtures { bernd, small_region }

test "sites are written with today's engineer and the plan's" {
  lines = write_sites(small_region().with_pull(bernd.id, 13)).lines()
  expect write_sites(small_region()).starts_with("\u{feff}")
  expect lines[0]
    == "customer;east;north;machines;visit_hours;engineer_today;years;engineer_planned"
  expect lines[2] == "Border;85;80;Lathe;300;Anna Adler;1;Bernd Busch"
  expect lines[6] == `"Mixed";"200";"130";"Laser, Press";"70";"";"";"UNCOVERED"`
}

test "reassignments are written with what they cost" {
  rows = csv.rows(write_reassignments(small_region().with_pull(bernd.id, 31)), ';')
  expect rows[1..].map(cells => cells.join(";"))
    == ["Border;Anna Adler;Bernd Busch;1;300;17", "Loyal;Anna Adler;Bernd Busch;25;120;-13"]
}
