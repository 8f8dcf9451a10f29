// The part of an engineer's card that hands their sites to a colleague.
import widgets/toasts
import ../rules/region { Id }
import ../rules/hand_over { HandOver, hand_over }
import ../workspace

// This works from the saved region, and not from the one that's shown while the borders glide, so
// that the load is the one that the button brings about.
pub view HandOverControls(giver_id: Id) {
  var chosen_id: Id? = none
  live team = workspace.saved.engineers
  live colleague = @team.first_where(it => it.id == @chosen_id)
  live outcome = outcome_of(giver_id, @chosen_id)

  fn go_ahead() {
    done = copy @outcome else return
    name = @colleague?.name else return
    notice = "{done.placed_count.with_noun("site was", "sites were")} placed with {name}."
    match why_sites_stay(done, name) {
      some(why) => toasts.show("{notice} {why}", kind: :warning, duration: 10s)
      none => toasts.show(notice)
    }

    workspace.change_to(done.region)
  }

  if @team.size < 2 { return }
  <div class="hand-over">
    <label>
      "Colleague to stand in"
      <select value={@colleague?.id} on.change={@chosen_id = value}>
        <option value="">"Choose…"</option>
        for engineer in @team {
          if engineer.id != giver_id { <option value={engineer.id}>{engineer.name}</option> }
        }
      </select>
    </label>
    <button disabled={@outcome?.has_sites() != true} on.click={go_ahead()}>"Hand over"</button>
    <div role="status">
      if @outcome is some(it) and @colleague is some(taker) {
        <p>
          "Their load afterward: " <b class.alarm={it.work.is_overloaded()}>"{it.work.load()}%"</b>
        </p>
        if why_sites_stay(it, taker.name) is some(why) { <p class="alert warning">{why}</p> }
      }
    </div>
  </div>
}

// This is none until a colleague is chosen, and again if they leave the team.
fn outcome_of(giver_id: Id, colleague_id: Id?) -> HandOver? {
  giver = try workspace.saved.engineers.find_where(it => it.id == giver_id)
  colleague = try workspace.saved.engineers.find_where(it => it.id == colleague_id)
  hand_over(workspace.saved, giver, colleague)
}

// This is none if all the sites can go.
fn why_sites_stay(outcome: HandOver, colleague: Str) -> Text? {
  var reasons = List<Text>()
  if outcome.untrained_count > 0 {
    reasons.push("{outcome.untrained_count.with_noun("site")} that {colleague} isn't trained for")
  }

  if outcome.pinned_count > 0 { reasons.push(outcome.pinned_count.with_noun("pinned site")) }
  if reasons.is_empty() { return none }
  "{reasons.join(" and ")} can't be handed over."
}
