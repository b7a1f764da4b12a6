// The printed program: the scenes to arrange, where the cast has got to, and the keys.
import fields { Fields }
import icons { Icon }
import extra/data_table { column }
import widgets/dialog { Dialog }
import widgets/shortcuts
import ./keys
import ./rules/cards { Tally }
import ./rules/cast { Family }
import ./rules/scenes { Scene }
import ./rules/wording
import ./show

data Billing { mother: Text, with_her: Text, elsewhere: Text }
Billing is Fields

fn billing_of(family: Family) -> Billing {
  chains = show.party.story.chains
  Billing {
    mother: family.mother,
    with_her: "{Tally.of(chains, family).own} of {family.litter().size}",
    elsewhere: wording.of_absentees(chains, family),
  }
}

pub view Program() {
  <Dialog class="program" aria-label="Tonight’s program" on.close={show.toggle_program()}>
    <header>
      <h2>"Tonight’s Program"</h2>
      <button class="ghost small" on.click={show.toggle_program()}>
        <Icon name={icons.x}/>"Close"
      </button>
    </header>
    <p>
      "Click a link and it sneezes apart, and the loose pup grabs the nearest thing resembling a tail. "
      "Keep hold and drag, and it follows your feather. Let go, and the feather stays on the tail "
      "with the big ring until the pup has caught it. Press the pup again to change your mind."
    </p>
    <p>
      "Enough "
      <strong>"pull"</strong>
      " on the right prop brings a calamity. Each pup in its chain pulls one, "
      "and each mother who is tugging at that chain pulls two. Keep it up for one unbroken second. "
      "To do it again, let the prop be without pups first."
    </p>
    <h3>"Scenes for you to arrange"</h3>
    <Scenes/>
    <h3>"The cast, at this moment"</h3>
    <Cast/>
    <h3>"From the keyboard"</h3>
    <shortcuts.Sheet commands={keys.commands}/>
  </Dialog>
}

view Scenes() {
  <ol class="scenes">
    for scene in Scene.all {
      is_done = show.party.director.filmed.has(scene)
      <li class.done={is_done}>
        <Icon name={if is_done { icons.circle_check_big } else { icons.circle_dashed }}/>
        <strong>{scene.title}</strong>
        <span>{scene.task}</span>
        if is_done { <span class="sr-only">"Done."</span> }
      </li>
    }
  </ol>
}

view Cast() {
  live columns = [
    column("mother", "Mother", sortable: false, width: 124),
    column("with_her", "With her", sortable: false, width: 72),
    column("elsewhere", "Elsewhere", sortable: false),
  ]
  live billings = data_table.table(
    Family.all.map(family => billing_of(family)),
    row => row.mother,
    @columns,
    is_paged: false,
  )

  <data_table.Table table={@billings} label="The cast" cards={false}/>
}
