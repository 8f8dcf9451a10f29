import ./fixtures { anna, bernd, border, small_region }
import ./region { Engineer }

fn all_placed_with(engineer: Engineer) -> Region {
  small_region().with_placements(small_region().sites.map(_ => some(engineer.id)))
}

test "a notice names the first few placements that have ended, and counts the rest" {
  (training, notice): (List<Text>, Text) = each(
    (
      ["Lathe"],
      "The placement of Stamping has ended, since the chosen engineer isn't trained for it.",
    ),
    (["Press"], "3 placements have ended: Near, Border, Loyal."),
    ([], "4 placements have ended: Near, Border, Loyal and 1 more."),
  )
  before = all_placed_with(bernd)
  var after = copy before
  after.put_engineer(Engineer { ..bernd, training })
  expect ending_notice(before, after) == notice
}

test "releasing, placing elsewhere and removing a site need no notice" {
  before = all_placed_with(bernd)
  var without_border = before
  without_border.remove_site(border.id)
  for after in [before, before.without_placements(), all_placed_with(anna), without_border] {
    expect ending_notice(before, after) is none
  }
}
