import ./map/territory_map { TerritoryMap }

view Page() {
  <main class="flow">
    <h1>"Territory Balancer"</h1>
    <TerritoryMap/>
  </main>
}
