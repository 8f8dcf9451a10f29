// A card over the map, which explains the site or the engineer that's been picked.
import icons { Icon }
import ../forms/editor
import ../rules/bidding { bid, missing_training }
import ../rules/grid { Spot }
import ../rules/reassignments { current_engineer, planned_engineer }
import ../rules/placement { has_pin_in_effect, is_pin_ignored }
import ../rules/region { Engineer, Id, Site }
import ../rules/tipping { TippingPoint }
import ../rules/workload { Workload, driving_hours }
import ../selection
import ../workspace
import ./hand_over { HandOverControls }
import ./numbers { hours, points, signed }
import ./people { Label, Person }

pub view Inspector() {
  subject = selection.subject else return

  match subject {
    :site(id) => if workspace.current.site(id) is some(site) { <SiteCard site={site}/> }
    :engineer(id) => if workspace.current.engineer(id) is some(engineer) {
      <EngineerCard engineer={engineer}/>
    }
  }
}

// It keeps to the side of the map that its subject isn't on.
view Card(title: Str, detail: Str, spot: Spot, children: view()) {
  <section class="inspector" class.west={spot.east > grid.width / 2} aria-label="Details">
    <header>
      <h2>{title}</h2>
      <button class="small" on.click={editor.change(selection.subject else return)}>"Edit"</button>
      <button class="ghost icon small" aria-label="Close" on.click={selection.clear()}>
        <Icon name={icons.x}/>
      </button>
      <small>{detail}</small>
    </header>
    children()
  </section>
}

view SiteCard(site: Site) {
  is_held_by_pin = has_pin_in_effect(workspace.current.engineers, site)

  <Card
    title={site.name}
    detail="{site.machines.join(", ")} · {hours(site.visit_hours)} a year"
    spot={site.spot}
  >
    <p class="verdict">"{history_of(site)} {outcome_for(site)}"</p>
    if is_pin_ignored(workspace.current.engineers, site)
        and current_engineer(workspace.current, site) is some(engineer) {
      missing = missing_training(engineer, site.machines).join(", ")
      <p class="alert warning">
        "The pin has no effect, since {engineer.name} isn't trained on {missing}."
      </p>
    }
    if is_held_by_pin {
      <p class="unplaceable">"It's pinned, so it can't be placed. Edit it to take the pin off."</p>
    }
    <ol class="bids">
      for engineer in bidding.ranking(workspace.current, site) {
        <BidRow engineer={engineer} site={site} can_place={not is_held_by_pin}/>
      }
    </ol>
    untrained = untrained_for(site)
    if not untrained.is_empty() {
      <small class="untrained">"Not trained for it: {untrained.join(", ")}"</small>
    }
  </Card>
}

fn history_of(site: Site) -> Text {
  if site.relationship is some(it)
      and workspace.current.engineer(it.engineer_id) is some(engineer) {
    "With {engineer.name} for {it.years.with_noun("year")}."
  } else {
    "Has no engineer today."
  }
}

fn outcome_for(site: Site) -> Text {
  engineer = planned_engineer(workspace.current, site)
    else return "Uncovered, since nobody is trained on all its machines."
  verb = if site.is_customer_of(engineer.id) { "Stays" } else { "Goes to {engineer.name}" }
  why = if site.placed_with is none { "" } else { " It's placed, whatever the sliders say." }
  "{verb}, at {hours(driving_hours(engineer, site))} of driving a year.{why}"
}

// Each is named as on the map, with the types that they lack.
fn untrained_for(site: Site) -> List<Text> {
  var untrained = List<Text>()
  for position, engineer in workspace.current.engineers {
    missing = missing_training(engineer, site.machines)
    if missing.is_empty() { continue }
    untrained.push("{workspace.short_names[position]} ({missing.join(", ")})")
  }

  untrained
}

view BidRow(engineer: Engineer, site: Site, can_place: Bool) {
  offer = bid(engineer, site, workspace.current.weights)
  territory = workspace.planned_division.territories.first_where(
    it => it.engineer.id == engineer.id
  ) else panic("every engineer has a territory")
  work = Workload.with_site(territory, site)

  <li>
    <Person label={Label.of(engineer)}/>
    <span class="total">
      if offer.is_pinned {
        "pinned"
      } else if offer.is_placed {
        "placed"
      } else {
        "{points(offer.total())} points"
      }
    </span>
    if can_place {
      // One button does both, so that it keeps the focus.
      <button
        class="small"
        aria-label={if offer.is_placed { "Release" } else { "Place with {engineer.name}" }}
        on.click={place(site.id, if offer.is_placed { none } else { engineer.id })}
      >
        if offer.is_placed { "Release" } else { "Place" }
      </button>
    }
    <span class="load">
      "with it " <b class.alarm={work.is_overloaded()}>"{work.load()}%"</b>
    </span>
    <small>
      "pull {signed(engineer.pull)}"
      if offer.is_current { " · familiarity {points(offer.familiarity)}" }
      " · drive {points(-offer.distance)}"
    </small>
  </li>
}

fn place(id: Id, engineer_id: Id?) {
  workspace.change_to(workspace.saved.with_placement(id, engineer_id))
}

view EngineerCard(engineer: Engineer) {
  border = selection.border
  training = if engineer.training.is_empty() { "No training" } else { engineer.training.join(", ") }

  <Card
    title={engineer.name}
    detail="{training} · {hours(engineer.capacity)} a year"
    spot={engineer.home}
  >
    // The key has each engineer's card open with no colleague chosen.
    <HandOverControls key={engineer.id} giver_id={engineer.id}/>
    <TippingList
      class="joining"
      title="More pull draws in"
      engineer={engineer}
      tips={border.joining}
    />
    <TippingList
      class="leaving"
      title="Less pull lets go of"
      engineer={engineer}
      tips={border.leaving}
    />
  </Card>
}

view TippingList(title: Str, engineer: Engineer, tips: [TippingPoint], ...ol) {
  <h3>{title}</h3>
  <ol ...>
    for tip in tips key tip.site.id {
      <li>
        <span>{tip.site.name}</span>
        <button
          class="small"
          aria-label="Set the pull to {signed(tip.pull)} for {tip.site.name}"
          on.click={workspace.glide_to(workspace.saved.with_pull(engineer.id, tip.pull))}
        >
          "at {signed(tip.pull)}"
        </button>
      </li>
    }
    if tips.is_empty() {
      <li><small>"No site, however far the slider goes."</small></li>
    }
  </ol>
}
