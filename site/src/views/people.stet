// How an engineer is told apart from the others, wherever they're shown.
import unicode
import ../rules/region { Engineer }

// style.css has a class for each of these, from tint-0 up.
pub const tint_count = 10

pub fn tint(engineer: Engineer) -> Int { engineer.color % tint_count }

pub fn rarest_color(engineers: [Engineer]) -> u8 {
  colors = List.filled_by(tint_count, color => u8(color))
  colors.min_by(color => engineers.count(it => tint(it) == color)) else panic("there are colors")
}

pub fn initials(engineer: Engineer) -> Text {
  letters = engineer.name.words().list().filter_map(word => word.chars.first())
  match letters {
    [] => "?"
    [only] => unicode.upper("{only}")
    [first, .., last] => unicode.upper("{first}{last}")
  }
}

// As much of an engineer as a table's row needs.
pub data Label { name: Text, tint: Int }

pub fn Label.of(engineer: Engineer) -> Label { Label { name: engineer.name, tint: tint(engineer) } }

pub view Person(label: Label) {
  <span class="person tint-{label.tint}">{label.name}</span>
}

// Whoever a plan gives a site to.
pub view Assignee(label: Label?, is_placed: Bool) {
  if label is some(engineer) {
    <Person label={engineer}/>
    if is_placed { " " <span class="badge">"placed"</span> }
  } else {
    <span class="badge danger">"Uncovered"</span>
  }
}
