// The map that the manager works on.
import extra/zoomable { Zoomable }
import widgets/floating
import widgets/menus
import ../forms/editor
import ../rules/division { Territory }
import ../rules/grid { Spot }
import ../rules/handovers { handover, planned_engineer }
import ../rules/region { Machine, Site }
import ../selection { Subject }
import ../workspace
import ./drawing { GridLines, Ground, HomeMark, NameTag, Routes, Sheet, SiteMark }
import ./moving

pub view TerritoryMap() {
  var menu: (floating.Anchor, Spot)? = none

  <Zoomable label="Map" most={4.0}>
    <Territories
      on.contextmenu.prevent={
        moving.cancel()  // A long press on a piece opens the menu too.
        @menu = (:point(event.client_x, event.client_y), drawing.spot_at(event))
      }
    />
  </Zoomable>
  if @menu is some((anchor, spot)) {
    <menus.ContextMenu anchor={anchor} on.close={@menu = none}>
      <menus.MenuItem on.click={editor.add_site(spot)}>"Add a site here"</menus.MenuItem>
      <menus.MenuItem on.click={editor.add_engineer(spot)}>"Add an engineer here"</menus.MenuItem>
    </menus.ContextMenu>
  }
}

fn has_shown_machine(machines: [Machine]) -> Bool {
  machines.has(selection.machine else return true)
}

view Territories(...Sheet) {
  trained = workspace.current.engineers.filter(it => has_shown_machine(it.training))
  <Sheet
    id="map"
    class="territories"
    role="group"
    aria-label="Territories"
    on.click={if event.target_is_self { selection.clear() }}
    on.pointermove={moving.drag(event)}
    on.pointerup={moving.drop()}
    on.pointercancel={moving.cancel()}
    ...
  >
    <Ground engineers={trained} weights={workspace.current.weights}/>
    <GridLines/>
    for territory in workspace.plan.territories key territory.engineer.id {
      sites = territory.sites.filter(site => has_shown_machine(site.machines))
      <Routes
        territory={Territory { ..territory, sites }}
        is_bold={selection.subject == :engineer(territory.engineer.id)}
      />
    }
    for site in workspace.current.sites { <Customer site={site}/> }
    for position, territory in workspace.plan.territories key territory.engineer.id {
      <Home territory={territory} name={workspace.short_names[position]}/>
    }
    for tip in selection.border.joining + selection.border.leaving key tip.site.id {
      <NameTag site={tip.site}/>
    }
  </Sheet>
}

view Customer(site: Site) {
  engineer = planned_engineer(workspace.current, site)
  mark = if site.placed_with is none { "" } else { ", placed" }

  <Piece
    subject={:site(site.id)}
    machines={site.machines}
    label="{site.name}: {engineer?.name else "uncovered"}{mark}"
  >
    <SiteMark site={site} engineer={engineer} leaves={handover(workspace.current, site)?.from}/>
  </Piece>
}

view Home(territory: Territory, name: Str) {
  <Piece
    subject={:engineer(territory.engineer.id)}
    machines={territory.engineer.training}
    label="Home of {territory.engineer.name}"
  >
    <HomeMark territory={territory} name={name}/>
  </Piece>
}

// The empty handler makes the piece hold on to the pointer, whose moves then bubble to the Sheet.
view Piece(subject: Subject, machines: [Machine], label: Str, children: view()) {
  <g
    class="piece"
    class.faded={not has_shown_machine(machines)}
    role="button"
    tabindex="0"
    aria-label={label}
    aria-pressed={selection.subject == subject}
    data-tip={label}
    on.click={selection.pick(subject)}
    on.pointerdown={moving.grab(subject, event)}
    on.pointermove={}
    on.keydown={moving.nudge(subject, event)}
    on.keydown.enter={selection.pick(subject)}
    on.keydown.space.prevent={selection.pick(subject)}
  >
    children()
  </g>
}
