// The map that the manager works on.
import browser
import extra/zoomable { Zoomable }
import widgets/floating
import widgets/menus
import ../forms/editor
import ../rules/division { Territory }
import ../rules/grid { Spot }
import ../selection { has_shown_machine }
import ../workspace
import ./drawing { GridLines, Ground, NameTag, Routes, Sheet }
import ./moving
import ./pieces { Pieces }

pub view TerritoryMap() {
  var menu: (floating.Anchor, Spot)? = none

  <Zoomable label="Map" most={4.0}>
    <Territories
      on.contextmenu.prevent={
        moving.cancel()  // A long press on a piece opens the menu too.
        @menu = (:point(event.client_x, event.client_y), drawing.spot_at(event))
      }
    />
  </Zoomable>
  if @menu is some((anchor, spot)) {
    <menus.ContextMenu anchor={anchor} on.close={@menu = none}>
      <menus.MenuItem on.click={editor.add_site(spot)}>"Add a site here"</menus.MenuItem>
      <menus.MenuItem on.click={editor.add_engineer(spot)}>"Add an engineer here"</menus.MenuItem>
    </menus.ContextMenu>
  }
}

view Territories(...Sheet) {
  trained = workspace.current.engineers.filter(it => has_shown_machine(it.training))
  <Sheet
    id="map"
    class="territories"
    role="group"
    aria-label="Territories"
    on.click={if event.target_is_self { selection.clear() }}
    on.pointermove={moving.drag(event)}
    on.pointerup={moving.drop()}
    on.pointercancel={moving.cancel()}
    ...
  >
    <Ground engineers={trained} weights={workspace.current.weights}/>
    <GridLines/>
    for territory in workspace.planned_division.territories key territory.engineer.id {
      sites = territory.sites.filter(site => has_shown_machine(site.machines))
      <Routes
        territory={Territory { ..territory, sites }}
        is_bold={selection.subject == :engineer(territory.engineer.id)}
      />
    }
    <Pieces/>
    for tip in selection.border.joining + selection.border.leaving key tip.site.id {
      <NameTag site={tip.site}/>
    }
  </Sheet>
}
