import icons { Icon }
import widgets/dialog
import ../rules/workload { hours_per_trip }

// `children` is the list of keyboard shortcuts.
pub view HelpButton(children: view()) {
  var is_open = false

  <button
    class="ghost icon"
    aria-label="How it works"
    data-tip="How it works"
    on.click={@is_open = true}
  >
    <Icon name={icons.info}/>
  </button>
  if @is_open {
    <dialog.Sheet side={:right} aria-label="Help" on.close={@is_open = false}>
      <div class="stack">
        <div class="row">
          <h2>"How it works"</h2><button class="end" on.click={@is_open = false}>"Close"</button>
        </div>
        <Explanation/>
        children()
      </div>
    </dialog.Sheet>
  }
}

view Explanation() {
  <p>
    <b>"Who gets a site. "</b>
    "Every engineer who is trained on all its machines scores their pull, plus points for each "
    "year that they've looked after it, less points for each minute's drive from home. The best "
    "score wins, unless the site is pinned or placed. If nobody is trained for it, it's uncovered."
  </p>
  <p>
    <b>"Workloads. "</b>
    "A workload is visits plus driving, as a share of the engineer's own hours. Each visit is a "
    "day trip from home with up to {hours_per_trip} hours on site, driven in a straight line at 60 km/h."
  </p>
  <p>
    <b>"Balance. "</b>
    "This looks for pulls that even out the workloads, and leaves the weights to you. Make "
    "familiarity count for more to protect old relationships, or distance to favor short drives, and balance again."
  </p>
  <p>
    <b>"Placing. "</b>
    "Click a site, and place it with any trained engineer. It goes to them whatever the sliders say, "
    "even after the plan is carried out, until you release it. Its record doesn't change. A pinned "
    "site can't be placed, and a placement ends if the site is pinned, or if its engineer is removed "
    "or is no longer trained for it."
  </p>
  <p>
    <b>"Hand over. "</b>
    "Click an engineer, and choose a colleague to see the load that they would have as a stand-in. "
    "Hand over then places all the sites that the plan gives the engineer with that colleague, even "
    "if it overloads them. Pinned sites stay, and so do those that the colleague isn't trained for. "
    "One Undo takes it back, or release the sites like any others."
  </p>
  <p>
    <b>"Relieve. "</b>
    "This starts from today's engineers and your placements, and moves sites from those who are "
    "overloaded to those who have room. Each time it takes the move that costs least, in years and "
    "extra driving, for each hour that it relieves. It places the sites that it moves, and holds any "
    "others that the sliders would send away. Pinned and placed sites stay, and so do the sliders."
  </p>
  <p>
    <b>"The map. "</b>
    "The ground shows who would get a new customer there, if everyone were trained for it. A dot "
    "of another color is held by training, history, a pin or a placement, so click it to see which. "
    "Drag a site or a home to move it, and right-click to add one."
  </p>
  <p><b>"Your data "</b> "stays in this browser. The Files menu downloads a backup."</p>
}
