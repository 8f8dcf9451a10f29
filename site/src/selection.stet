// What the map is singling out: a site or an engineer to explain, and a machine type.
import ./rules/names { machine_types }
import ./rules/region { Id, Machine }
import ./rules/tipping { Border, border_of }
import ./workspace

const border_length = 3

pub type Subject = site(Id) | engineer(Id)

pub var subject: Subject? = none

// The few customers who are nearest to joining or leaving the engineer who's picked.
pub live border = nearest_border()

fn nearest_border() -> Border {
  some(:engineer(id)) = @subject else return Border {}
  engineer = workspace.current.engineer(id) else return Border {}
  var nearest = border_of(workspace.current, engineer)
  nearest.joining.truncate(border_length)
  nearest.leaving.truncate(border_length)
  nearest
}

var chosen_machine: Machine? = none

// An edit may do away with the type that was chosen, and then all are shown again.
pub live machine: Machine? = machine_types(workspace.saved).first_where(it => it == @chosen_machine)

pub fn show_machine(shown: Machine?) { @chosen_machine = shown }

// This is true of any list while all types are shown.
pub fn has_shown_machine(machines: [Machine]) -> Bool { machines.has(@machine else return true) }

pub fn pick(picked: Subject) { @subject = picked }

pub fn clear() { @subject = none }
