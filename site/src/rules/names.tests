import ./fixtures { anna }

// Words with the same number are the same but for their case, or how an accent was typed.
table Word      | text: Str     | number: Int | is_title: Bool {
  doctor        | "Dr."         | 0           | true
  loud_doctor   | "DR."         | 0           | true
  initial       | "M."          | 1           | true
  jonas         | "Jonas"       | 2           | false
  loud_jonas    | "JONAS"       | 2           | false
  joerg         | "Jörg"        | 3           | false
  spelled_joerg | "JO\u{308}RG" | 3           | false
  inner_stop    | "Dipl.-Ing"   | 4           | false
}

data Name { first: Word, second: Word?, third: Word?, has_hard_spaces: Bool }

fn Name.words(self) -> List<Word> { [some(@first), @second, @third].filter_map(word => word) }

fn Name.whole(self) -> Text {
  @words().map(word => "{word.text}").join(if @has_hard_spaces { "\u{a0}" } else { " " })
}

fn Name.first_proper(self) -> Word? { @words().first_where(word => not word.is_title) }

fn team_called(names: [Text]) -> Region {
  Region(List.filled_by(names.size, id => Engineer { ..anna, id, name: names[id] }))
}

test "a short name is the first word that's no title, unless someone else's is too" (
  drawn: List<Name>,
) {
  // A region refuses a repeated name.
  var team = List<Name>()
  for name in drawn {
    if not team.any(it => are_same(it.whole(), name.whole())) { team.push(name) }
  }

  expected: List<Text> = team.map(name => match name.first_proper() {
    some(word) if team.count(it => it.first_proper()?.number == word.number) == 1 => "{word.text}"
    else => name.whole()
  })

  expect short_names(team_called(team.map(it => it.whole()))) == expected
}

test "a name of one word, or of titles alone, is told from the others" {
  expect short_names(team_called(["Jonas", "Dr. Jonas", "Dr. M.", "Dr.", " Anke  Brandt"]))
    == ["Jonas", "Dr. Jonas", "Dr. M.", "Dr.", "Anke"]
}
