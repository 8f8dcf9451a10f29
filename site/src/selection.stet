// What the map is singling out: a site or an engineer to explain, and a machine type.
import ./rules/names { machine_types }
import ./rules/region { Id, Machine }
import ./workspace

pub type Subject = site(Id) | engineer(Id)

pub var subject: Subject? = none

var chosen_machine: Machine? = none

// An edit may do away with the type that was chosen, and then all are shown again.
pub live machine: Machine? = machine_types(workspace.saved).first_where(it => it == @chosen_machine)

pub fn show_machine(shown: Machine?) { @chosen_machine = shown }

pub fn pick(picked: Subject) { @subject = picked }

pub fn clear() { @subject = none }
