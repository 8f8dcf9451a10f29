// The map that the manager works on.
import ../rules/division { Territory }
import ../rules/handovers { handover, planned_engineer }
import ../rules/region { Site }
import ../selection { Subject }
import ../workspace
import ./drawing { GridLines, Ground, HomeMark, Routes, Sheet, SiteMark }

pub view TerritoryMap() {
  <Sheet
    id="map"
    role="group"
    aria-label="Territories"
    on.click={if event.target_is_self { selection.clear() }}
  >
    <Ground engineers={workspace.current.engineers} weights={workspace.current.weights}/>
    <GridLines/>
    for territory in workspace.plan.territories key territory.engineer.id {
      <Routes
        territory={territory}
        is_bold={selection.subject == :engineer(territory.engineer.id)}
      />
    }
    for site in workspace.current.sites { <Customer site={site}/> }
    for territory in workspace.plan.territories key territory.engineer.id {
      <Home territory={territory}/>
    }
  </Sheet>
}

view Customer(site: Site) {
  engineer = planned_engineer(workspace.current, site)

  <Piece subject={:site(site.id)} label="{site.name}: {engineer?.name else "uncovered"}">
    <SiteMark site={site} engineer={engineer} leaves={handover(workspace.current, site)?.from}/>
  </Piece>
}

view Home(territory: Territory) {
  <Piece subject={:engineer(territory.engineer.id)} label="Home of {territory.engineer.name}">
    <HomeMark territory={territory}/>
  </Piece>
}

view Piece(subject: Subject, label: Str, children: view()) {
  <g
    class="piece"
    role="button"
    tabindex="0"
    aria-label={label}
    aria-pressed={selection.subject == subject}
    data-tip={label}
    on.click={selection.pick(subject)}
    on.keydown.enter={selection.pick(subject)}
    on.keydown.space.prevent={selection.pick(subject)}
  >
    children()
  </g>
}
