import ../rules/division
import ../rules/reassignments { reassignment, planned_engineer }
import ../rules/names { short_names }
import ../rules/region { Region }
import ./drawing { GridLines, Ground, HomeMark, Routes, Sheet, SiteMark }

// A map that's only to be looked at.
pub view Picture(region: Region, label: Str) {
  live territories = division.planned(region).territories
  live labels = short_names(region)

  <Sheet role="img" aria-label={label}>
    <Ground engineers={region.engineers} weights={region.weights}/>
    <GridLines/>
    for territory in @territories key territory.engineer.id { <Routes territory={territory}/> }
    for site in region.sites {
      <SiteMark
        site={site}
        engineer={planned_engineer(region, site)}
        leaves={reassignment(region, site)?.from}
      />
    }
    for position, territory in @territories key territory.engineer.id {
      <HomeMark territory={territory} name={@labels[position]}/>
    }
  </Sheet>
}
