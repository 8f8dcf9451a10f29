// What a plan gains and costs, next to how things are today.
import ../rules/division
import ../rules/reassignments { reassignments }
import ../rules/region { Region }
import ../rules/workload { Summary }
import ./numbers { hours, signed }

pub view Figures(region: Region) {
  plan = Summary.of(division.planned(region))
  today = Summary.of(division.today(region))
  moves = reassignments(region)
  extra_driving = plan.driving_hours - today.driving_hours

  <dl class="figures">
    <Figure label="Workloads" figure={load_range(plan)} note="today {load_range(today)}"/>
    <Figure
      label="Overloaded"
      figure="{plan.overloaded} of {region.engineers.size}"
      note="today {today.overloaded}"
      is_alarming={plan.overloaded > 0}
    />
    <Figure
      label="Driving a year"
      figure={hours(plan.driving_hours)}
      note={if extra_driving == 0 { "same as today" } else { "{signed(extra_driving)} h on today" }}
    />
    <Figure
      label="Changing hands"
      figure="{moves.size} of {region.sites.size}"
      note="{moves.sum(it => it.years).with_noun("year")} at stake"
    />
    <Figure
      label="Uncovered"
      figure="{plan.uncovered}"
      is_alarming={plan.uncovered > 0}
      note={if plan.uncovered > 0 { "nobody is trained" } else { "every site is served" }}
    />
  </dl>
}

pub fn load_range(summary: Summary) -> Text { "{summary.lowest_load}–{summary.highest_load}%" }

view Figure(label: Str, figure: Str, note: Str, is_alarming: Bool = false) {
  <div>
    <dt>{label}</dt>
    <dd class="figure" class.alarm={is_alarming}>{figure}</dd>
    <dd class="note">{note}</dd>
  </div>
}
