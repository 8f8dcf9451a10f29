// The sites and homes on the map, as things to point at, pick and move.
import browser
import ../rules/grid { Spot }
import ../rules/reassignments { reassignment, planned_engineer }
import ../rules/region { Engineer, Region, Site }
import ../selection { Subject, has_shown_machine }
import ../workspace
import ./drawing { HomeMark, SiteMark, dot_radius }
import ./moving

// The halo is the circle round a piece in which a near miss still picks it.
data Piece { key subject: Subject, label: Text, spot: Spot, halo_radius: F64, is_faded: Bool }

fn Piece.of_site(region: Region, site: Site) -> Piece {
  mark = if site.placed_with is none { "" } else { ", placed" }
  Piece {
    subject: :site(site.id),
    label: "{site.name}: {planned_engineer(region, site)?.name else "uncovered"}{mark}",
    spot: site.spot,
    halo_radius: max(dot_radius(site) + 2.6, 4.8),
    is_faded: not has_shown_machine(site.machines),
  }
}

fn Piece.of_home(engineer: Engineer) -> Piece {
  Piece {
    subject: :engineer(engineer.id),
    label: "Home of {engineer.name}",
    spot: engineer.home,
    halo_radius: 7.5,
    is_faded: not has_shown_machine(engineer.training),
  }
}

fn Piece.element_id(self) -> HtmlName {
  match @subject {
    :site(id) => "site-{id}"
    :engineer(id) => "home-{id}"
  }
}

// Each piece is in two layers. Every near miss lies under every button, so that no halo can take a
// press that's on a neighbor's mark.
pub view Pieces() {
  live sites = workspace.current.sites.map(site => Piece.of_site(workspace.current, site))
  live homes = workspace.current.engineers.map(engineer => Piece.of_home(engineer))

  for piece in @sites { <NearMiss piece={piece}/> }
  for piece in @homes { <NearMiss piece={piece}/> }
  for i, site in workspace.current.sites {
    <PieceButton piece={@sites[i]}>
      <SiteMark
        site={site}
        engineer={planned_engineer(workspace.current, site)}
        leaves={reassignment(workspace.current, site)?.from}
      />
    </PieceButton>
  }
  for i, territory in workspace.planned_division.territories key territory.engineer.id {
    <PieceButton piece={@homes[i]}>
      <HomeMark territory={territory} name={workspace.short_names[i]}/>
    </PieceButton>
  }
}

// The lower layer, where the open ground in a halo stands in for the piece's button.
view NearMiss(piece: Piece) {
  <Draggable
    piece={piece}
    class="near-miss"
    role="presentation"
    on.click={
      selection.pick(piece.subject)
      focus_button(piece)
    }
  />
}

// Window.focus would scroll to a piece that's partly out of view, which a click on it doesn't.
fn focus_button(piece: Piece) {
  button = document.get_element_by_id("{piece.element_id()}")?.as<SVGElement>() else return
  button.focus(prevent_scroll: true)
}

// The upper layer, which has the mark and takes the keys. Here the halo lets the pointer through,
// and only shows that the piece is pointed at, focused or picked.
view PieceButton(piece: Piece, children: view()) {
  <Draggable
    piece={piece}
    id={piece.element_id()}
    role="button"
    tabindex="0"
    aria-label={piece.label}
    aria-pressed={selection.subject == piece.subject}
    on.click={selection.pick(piece.subject)}
    on.keydown={moving.nudge(piece.subject, event)}
    on.keydown.enter={selection.pick(piece.subject)}
    on.keydown.space.prevent={selection.pick(piece.subject)}
  >
    children()
  </Draggable>
}

// What a piece has in either layer. The empty handler makes this hold on to the pointer, whose
// moves then bubble to the Sheet.
view Draggable(piece: Piece, children: view(), ...g) {
  <g
    class="piece"
    class.faded={piece.is_faded}
    data-tip={piece.label}
    on.pointerdown={moving.grab(piece.subject, event)}
    on.pointermove={}
    ...
  >
    <circle class="halo" cx={piece.spot.east} cy={drawing.y(piece.spot)} r={piece.halo_radius}/>
    children()
  </g>
}
