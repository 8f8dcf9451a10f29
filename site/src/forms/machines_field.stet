// A list of machine types, to which Enter adds just what was typed.
import text_search
import widgets/combobox { Option }
import ../rules/names { machine_types, tidy_machines }
import ../rules/region { Machine }
import ../workspace

pub view MachinesField(label: Str, edit machines: List<Machine>) {
  var search = ""
  live known = machine_types(workspace.saved)
  live suggested = @known.filter(it => text_search.contains(it, @search)).map(option)

  <div class="machines">
    <label for="machines">{label}</label>
    <combobox.MultiSelect
      id="machines"
      allows_custom={true}
      placeholder="Pick or type"
      no_options="Press Enter to add this type"
      chosen={@machines.map(option)}
      options={if @suggested.is_empty() { [] } else { [hidden_option(@search)] + @suggested }}
      on.search={@search = value}
      on.change={@machines = tidy_machines(value.map(it => it.value), @known)}
    >
      view row(it) {
        <span class.hidden-option={it == hidden_option(@search)}>{it.label}</span>
      }
    </combobox.MultiSelect>
  </div>
}

fn option(machine: Machine) -> Option { Option { value: machine, label: machine } }

// A MultiSelect gives Enter to its first option until an arrow key is pressed. So what's typed goes
// before the suggestions, as an option of its own. Tidying drops its comma, which keeps it apart
// from every type, even one that's already chosen.
//
// It's hidden since the field already shows it, and so is a list that has nothing else. That takes
// the one rule in machines_field.css, because the MultiSelect draws the row and the list itself.
fn hidden_option(search: Str) -> Option {
  Option { value: "{search},", label: if search.is_blank() { "nothing" } else { search } }
}
