// All that the manager enters: the engineers, the sites, the placements and the sliders. Who gets
// which site is always worked out from this.
import ./draft {
  Draft, Flaw, are_all_engineers_known, are_sound_placements, are_sound_sites, has_one_spelling,
  inspect, is_sound_team,
}
import ./grid { Spot }
import ./mending { mended }
import ./names { machine_types, tidy_machines }
import ./placement { placed_or_released, rechecked }

pub const max_pull = 100

pub type Id = Int
pub type Machine = Text
pub type Pull = Int where -max_pull <= it <= max_pull
pub type YearlyHours = Int where 1 <= it <= 8760, "must be from 1 to 8760"
pub type Years = Int where 0 <= it <= 60, "must be from 0 to 60"

pub fn nearest_pull(level: F64) -> Pull { level.round().to_int_clamped(-max_pull, max_pull) }

// Engineers compete for a site in points, which are exact so that a tie is really a tie.
pub type Points = Decimal(1)
pub type DistanceWeight = Points where 0 <= it <= 3
pub type FamiliarityWeight = Points where 0 <= it <= 6

// The points that are lost for each minute's drive, and won for each year with a customer.
pub data Weights { distance: DistanceWeight = 1.0, familiarity: FamiliarityWeight = 2.0 }

// `capacity` is the time that they have for visits and driving together.
pub data Engineer {
  key id: Id,
  name: Text,
  home: Spot,
  training: List<Machine>,
  capacity: YearlyHours,
  color: u8 = 0,
  pull: Pull = 0,
}

// Who looks after a site today. A pinned site stays with them, for as long as they're trained for
// it.
pub data Relationship { engineer_id: Id, years: Years, is_pinned: Bool = false }

// `placed_with` is the engineer who's been chosen for it by hand. Like a pull, that's part of the
// plan, and not of the customer's record.
pub data Site {
  key id: Id,
  name: Text,
  spot: Spot,
  machines: List<Machine>,
  visit_hours: YearlyHours,
  relationship: Relationship? = none,
  placed_with: Id? = none,
}

pub fn Site.is_customer_of(self, engineer_id: Id) -> Bool {
  @relationship?.engineer_id == engineer_id
}

// Years count only for today's engineer.
pub fn Site.years_with(self, engineer_id: Id) -> Years {
  if @is_customer_of(engineer_id) { @relationship?.years else 0 } else { 0 }
}

pub type Region {
  pub readonly engineers: List<Engineer> = [],
  pub readonly sites: List<Site> = [],
  pub readonly weights: Weights = Weights {},
}
  claim is_sound_team(@engineers)
  claim are_sound_sites(@sites)
  claim are_all_engineers_known(@engineers, @sites)
  claim has_one_spelling(@engineers, @sites)
  claim are_sound_placements(@engineers, @sites)

pub Region is StandIn {
  fn stand_in(self) -> Draft {
    Draft { engineers: @engineers, sites: @sites, weights: @weights }
  }

  fn from_stand_in(take saved: Draft) -> Region? { if_sound(saved) else if_sound(mended(saved)) }
}

fn if_sound(entered: Draft) -> Region? {
  Region.from_draft(entered) catch Flaw(_) { none }
}

pub fn Region.empty() -> Region { Region {} }

pub fn Region.new(engineers: [Engineer] = [], sites: [Site] = []) -> Region {
  Region.from_draft(Draft { engineers, sites })
}

// Evens out the spelling of machine types, and fails if any Flaw is left.
pub fn Region.from_draft(entered: Draft) -> Region {
  // Nothing but the lists of machines is changed or left out.
  claim if succeeds {
    result.weights == entered.weights
      and result.engineers.size == entered.engineers.size
      and result.sites.size == entered.sites.size
  }

  claim fails or every i, it in result.engineers {
    it == Engineer { ..entered.engineers[i], training: it.training }
  }

  claim fails
    or every i, it in result.sites { it == Site { ..entered.sites[i], machines: it.machines } }

  Draft { engineers, sites, weights } = entered.tidied()
  inspect(engineers, sites)
  Region { engineers, sites, weights }
}

pub fn Region.engineer(self, id: Id) -> read Engineer? {
  @engineers.first_where(engineer => engineer.id == id)
}

pub fn Region.site(self, id: Id) -> read Site? { @sites.first_where(site => site.id == id) }

// Adds the engineer, or replaces the one who has the same id. It ends the placements that could no
// longer be made, and fails if it would leave any other Flaw.
pub fn Region.put_engineer(edit self, entered: Engineer) {
  claim if fails { identical(self, old self) }
  claim @sites.size == (old @sites).size and @weights == old @weights
  claim fails or every i, site in old @sites { @sites[i] == rechecked(@engineers, site) }
  claim every i, other in old @engineers { other.id == entered.id or @engineers[i] == other }
  claim fails or any it in @engineers { it == Engineer { ..entered, training: it.training } }

  engineer = Engineer { ..entered, training: tidy_machines(entered.training, machine_types(self)) }
  var engineers = @engineers
  put_among(edit engineers, engineer, it => it.id)
  sites = @sites.map(site => rechecked(engineers, site))
  inspect(engineers, sites)
  @engineers = engineers
  @sites = sites
}

// The same for a site.
pub fn Region.put_site(edit self, entered: Site) {
  claim if fails { identical(self, old self) }
  claim @engineers == old @engineers and @weights == old @weights
  claim every i, other in old @sites { other.id == entered.id or @sites[i] == other }
  claim fails or any it in @sites {
    it == rechecked(@engineers, Site { ..entered, machines: it.machines })
  }

  site = Site { ..entered, machines: tidy_machines(entered.machines, machine_types(self)) }
  var sites = @sites
  put_among(edit sites, rechecked(@engineers, site), it => it.id)
  inspect(@engineers, sites)
  @sites = sites
}

// Replaces the item that has the same id, or else adds this one at the end.
pub fn put_among<T>(edit items: List<T>, take item: T, id_of: fn(T) -> Id) {
  id = id_of(item)
  match items.find_where(other => id_of(other) == id) {
    some(position) => items[position] = item
    none => items.push(item)
  }
}

// Their customers stay, with nobody as their engineer today, and their placements end.
pub fn Region.remove_engineer(edit self, id: Id) {
  claim every engineer in old @engineers { @engineers.has(engineer) == (engineer.id != id) }
  claim @sites.size == (old @sites).size and @weights == old @weights
  claim every i, site in old @sites {
    @sites[i] == Site {
      ..site,
      relationship: if site.relationship?.engineer_id == id { none } else { site.relationship },
      placed_with: if site.placed_with == id { none } else { site.placed_with },
    }
  }

  position = @engineers.find_where(engineer => engineer.id == id) else return
  _ = @engineers.remove(position)
  @sites = @sites.map(site => Site {
    ..site,
    relationship: if site.is_customer_of(id) { none } else { site.relationship },
    placed_with: if site.placed_with == id { none } else { site.placed_with },
  })
}

pub fn Region.remove_site(edit self, id: Id) {
  claim every site in old @sites { @sites.has(site) == (site.id != id) }
  claim @engineers == old @engineers and @weights == old @weights

  position = @sites.find_where(site => site.id == id) else return
  _ = @sites.remove(position)
}

pub fn Region.without_sites(self) -> Region { Region { ..self, sites: [] } }

pub fn Region.with_site_at(self, id: Id, spot: Spot) -> Region {
  Region { ..self, sites: @sites.map(it => if it.id == id { Site { ..it, spot } } else { it }) }
}

pub fn Region.with_home_at(self, id: Id, home: Spot) -> Region {
  engineers = @engineers.map(it => if it.id == id { Engineer { ..it, home } } else { it })
  Region { ..self, engineers }
}

// `relationships` has one for each site, in order.
pub fn Region.with_relationships(self, relationships: [Relationship?]) -> Region {
  require relationships.size == @sites.size
  proved require every relationship in relationships {
    if relationship is some(it) {
      any engineer in @engineers { engineer.id == it.engineer_id }
    }
  }

  proved require every i, site in @sites {
    relationships[i] == site.relationship or relationships[i]?.is_pinned != true
  }

  sites = List.filled_by(@sites.size, i => Site { ..@sites[i], relationship: relationships[i] })
  Region { ..self, sites }
}

pub fn Region.placed_count(self) -> Size { @sites.count(site => site.placed_with is not none) }

// `wanted` has one for each site, in order. A site is released if its placement can't be made.
pub fn Region.with_placements(self, wanted: [Id?]) -> Region {
  require wanted.size == @sites.size
  claim result.engineers == @engineers and result.weights == @weights
  claim result.sites.size == @sites.size
  claim every i, site in @sites {
    result.sites[i] == placed_or_released(@engineers, site, wanted[i])
  }

  sites = List.filled_by(@sites.size, i => placed_or_released(@engineers, @sites[i], wanted[i]))
  Region { ..self, sites }
}

// Places one site, or releases it if `engineer_id` is none.
pub fn Region.with_placement(self, id: Id, engineer_id: Id?) -> Region {
  claim result.engineers == @engineers and result.weights == @weights
  claim result.sites.size == @sites.size
  claim every i, site in @sites {
    result.sites[i]
      == if site.id == id { placed_or_released(@engineers, site, engineer_id) } else { site }
  }

  @with_placements(@sites.map(site => if site.id == id { engineer_id } else { site.placed_with }))
}

// Replaces the placements with those of another region that can be made in this one.
pub fn Region.with_placements_of(self, other: Region) -> Region {
  claim result.engineers == @engineers and result.weights == @weights
  claim result.sites.size == @sites.size
  claim every i, site in @sites {
    result.sites[i] == placed_or_released(@engineers, site, other.site(site.id)?.placed_with)
  }

  // Most sites aren't placed, and leaving those out keeps the search below short.
  placed_sites = other.sites.filter(site => site.placed_with is not none)
  @with_placements(
    @sites.map(site => placed_sites.first_where(it => it.id == site.id)?.placed_with)
  )
}

pub fn Region.without_placements(self) -> Region {
  claim result.engineers == @engineers and result.weights == @weights
  claim result.sites.size == @sites.size
  claim every i, site in @sites { result.sites[i] == Site { ..site, placed_with: none } }

  @with_placements(List.filled(@sites.size, none))
}

pub fn Region.with_weights(self, weights: Weights) -> Region { Region { ..self, weights } }

pub fn Region.with_pull(self, id: Id, pull: Pull) -> Region {
  claim result.sites == @sites and result.weights == @weights
  claim result.engineers.size == @engineers.size
  claim every i, engineer in @engineers {
    result.engineers[i] == if engineer.id == id { Engineer { ..engineer, pull } } else { engineer }
  }

  engineers = @engineers.map(it => if it.id == id { Engineer { ..it, pull } } else { it })
  Region { ..self, engineers }
}

pub fn Region.pulls(self) -> List<Pull> { @engineers.map(engineer => engineer.pull) }

// `pulls` has one for each engineer, in order.
pub fn Region.with_pulls(self, pulls: [Pull]) -> Region {
  require pulls.size == @engineers.size

  engineers = List.filled_by(pulls.size, i => Engineer { ..@engineers[i], pull: pulls[i] })
  Region { ..self, engineers }
}
