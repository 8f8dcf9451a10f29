// The map that the manager works on.
import browser
import extra/zoomable { Zoomable }
import widgets/floating
import widgets/menus
import ../forms/editor
import ../rules/division { Territory }
import ../rules/grid { Spot }
import ../rules/handovers { handover, planned_engineer }
import ../rules/region { Engineer, Machine, Site }
import ../selection { Subject }
import ../workspace
import ./drawing { GridLines, Ground, HomeMark, NameTag, Reach, Routes, Sheet, SiteMark }
import ./moving

pub view TerritoryMap() {
  var menu: (floating.Anchor, Spot)? = none

  <Zoomable label="Map" most={4.0}>
    <Territories
      on.contextmenu.prevent={
        moving.cancel()  // A long press on a piece opens the menu too.
        @menu = (:point(event.client_x, event.client_y), drawing.spot_at(event))
      }
    />
  </Zoomable>
  if @menu is some((anchor, spot)) {
    <menus.ContextMenu anchor={anchor} on.close={@menu = none}>
      <menus.MenuItem on.click={editor.add_site(spot)}>"Add a site here"</menus.MenuItem>
      <menus.MenuItem on.click={editor.add_engineer(spot)}>"Add an engineer here"</menus.MenuItem>
    </menus.ContextMenu>
  }
}

fn has_shown_machine(machines: [Machine]) -> Bool {
  machines.has(selection.machine else return true)
}

view Territories(...Sheet) {
  trained = workspace.current.engineers.filter(it => has_shown_machine(it.training))
  <Sheet
    id="map"
    class="territories"
    role="group"
    aria-label="Territories"
    on.click={if event.target_is_self { selection.clear() }}
    on.pointermove={moving.drag(event)}
    on.pointerup={moving.drop()}
    on.pointercancel={moving.cancel()}
    ...
  >
    <Ground engineers={trained} weights={workspace.current.weights}/>
    <GridLines/>
    for territory in workspace.plan.territories key territory.engineer.id {
      sites = territory.sites.filter(site => has_shown_machine(site.machines))
      <Routes
        territory={Territory { ..territory, sites }}
        is_bold={selection.subject == :engineer(territory.engineer.id)}
      />
    }
    <NearMisses/>
    for site in workspace.current.sites { <Customer site={site}/> }
    for position, territory in workspace.plan.territories key territory.engineer.id {
      <Home territory={territory} name={workspace.short_names[position]}/>
    }
    for tip in selection.border.joining + selection.border.leaving key tip.site.id {
      <NameTag site={tip.site}/>
    }
  </Sheet>
}

fn site_label(site: Site, engineer: read Engineer?) -> Text {
  mark = if site.placed_with is none { "" } else { ", placed" }
  "{site.name}: {engineer?.name else "uncovered"}{mark}"
}

fn home_label(engineer: Engineer) -> Text { "Home of {engineer.name}" }

// These are all drawn before any piece, so that none can take a press that's on a neighbor.
view NearMisses() {
  for site in workspace.current.sites {
    label = site_label(site, planned_engineer(workspace.current, site))
    <NearMiss subject={:site(site.id)} machines={site.machines} label={label}>
      <Reach spot={site.spot} radius={drawing.site_reach(site)}/>
    </NearMiss>
  }
  for it in workspace.current.engineers {
    <NearMiss subject={:engineer(it.id)} machines={it.training} label={home_label(it)}>
      <Reach spot={it.home} radius={drawing.home_reach}/>
    </NearMiss>
  }
}

// The ground round a piece, which the pointer takes for that piece.
view NearMiss(subject: Subject, machines: [Machine], label: Str, children: view()) {
  <Handle
    subject={subject}
    machines={machines}
    label={label}
    role="presentation"
    on.click={
      selection.pick(subject)
      focus_piece(subject)
    }
  >
    children()
  </Handle>
}

view Customer(site: Site) {
  engineer = planned_engineer(workspace.current, site)

  <Piece subject={:site(site.id)} machines={site.machines} label={site_label(site, engineer)}>
    <SiteMark site={site} engineer={engineer} leaves={handover(workspace.current, site)?.from}/>
  </Piece>
}

view Home(territory: Territory, name: Str) {
  <Piece
    subject={:engineer(territory.engineer.id)}
    machines={territory.engineer.training}
    label={home_label(territory.engineer)}
  >
    <HomeMark territory={territory} name={name}/>
  </Piece>
}

fn piece_id(subject: Subject) -> HtmlName {
  match subject {
    :site(id) => "site-{id}"
    :engineer(id) => "home-{id}"
  }
}

// Window.focus would scroll to a piece that's partly out of view, which a click on it doesn't.
fn focus_piece(subject: Subject) {
  piece = document.get_element_by_id("{piece_id(subject)}")?.as<SVGElement>() else return
  piece.focus(prevent_scroll: true)
}

view Piece(subject: Subject, machines: [Machine], label: Str, children: view()) {
  <Handle
    subject={subject}
    machines={machines}
    label={label}
    id={piece_id(subject)}
    role="button"
    tabindex="0"
    aria-label={label}
    aria-pressed={selection.subject == subject}
    on.click={selection.pick(subject)}
    on.keydown={moving.nudge(subject, event)}
    on.keydown.enter={selection.pick(subject)}
    on.keydown.space.prevent={selection.pick(subject)}
  >
    children()
  </Handle>
}

// The empty handler makes this hold on to the pointer, whose moves then bubble to the Sheet.
view Handle(subject: Subject, machines: [Machine], label: Str, children: view(), ...g) {
  <g
    class="piece"
    class.faded={not has_shown_machine(machines)}
    data-tip={label}
    on.pointerdown={moving.grab(subject, event)}
    on.pointermove={}
    ...
  >
    children()
  </g>
}
