// The map that the manager works on.
import ../rules/handovers { handover, planned_engineer }
import ../rules/region { Site }
import ../workspace
import ./drawing { GridLines, Ground, HomeMark, Routes, Sheet, SiteMark }

pub view TerritoryMap() {
  <Sheet id="map" role="group" aria-label="Territories">
    <Ground engineers={workspace.current.engineers} weights={workspace.current.weights}/>
    <GridLines/>
    for territory in workspace.plan.territories key territory.engineer.id {
      <Routes territory={territory}/>
    }
    for site in workspace.current.sites { <Customer site={site}/> }
    for territory in workspace.plan.territories key territory.engineer.id {
      <HomeMark territory={territory} aria-label="Home of {territory.engineer.name}"/>
    }
  </Sheet>
}

view Customer(site: Site) {
  engineer = planned_engineer(workspace.current, site)

  <SiteMark
    site={site}
    engineer={engineer}
    leaves={handover(workspace.current, site)?.from}
    aria-label="{site.name}: {engineer?.name else "uncovered"}"
  />
}
