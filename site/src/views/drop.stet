// Where a drop in the followed person's stake went.
import icons { Icon }
import ../following
import ../notepad
import ../rules/dilution { Part, divide }
import ../rules/issuance { Issue }
import ../story/figures
import ../story/story { Scene, name_of }
import ./holder { color_class }
import ./line_link { LineLink }

fn describe(issue: Issue) -> Text {
  name = name_of(issue.holder)
  match issue.cause {
    :allotment => "New shares for {name}"
    :conversion => "{name}’s early investment"
    :purchase => "{name}’s new money"
    :top_up => "Topping up the pool"
  }
}

pub view Drop(scene: Scene, previous: Scene) {
  issuance = scene.outcome.issuance
  (before, after) =
    (issuance.before.stake(following.holder), issuance.after.stake(following.holder))

  if after >= before { return }

  parts = divide(issuance, following.holder).sorted_by(part => -part.points)
  largest = parts.map(part => part.points.abs()).max() else 1

  <section id="drop">
    <header>
      <h2>"Where {following.name}’s {figures.points(before - after)} points went"</h2>
      <button class="ghost icon small" aria-label="Close" on.click={following.stop_dividing()}>
        <Icon name={icons.x}/>
      </button>
    </header>
    <p class="muted">
      "The stake fell from {figures.stake(before)} to {figures.stake(after)}."
      if worth(previous) is some(from)
          and worth(scene) is some(to)
          and scene.outcome.closing is not none {
        " Its worth went from {from} to {to}."
      }
    </p>
    <ul>
      for part in parts key part.issue.line { <Cause part={part} largest={largest}/> }
    </ul>
  </section>
}

fn worth(scene: Scene) -> Text? {
  price = try scene.outcome.company.price
  notepad.told.currency.amount(i128(scene.table().held_by(following.holder)) * price)
}

view Cause(part: Part, largest: Int) {
  <li>
    <span class="what">
      {describe(part.issue)}
      " "
      <LineLink line={part.issue.line}/>
    </span>
    <div
      class="bar {color_class(notepad.people, part.issue.holder)}"
      class.gain={part.points < 0}
      style.width="{100 * part.points.abs() / largest}%"
      data-tip="{part.issue.shares.with_commas()} new shares"
    ></div>
    <strong>{figures.change(-part.points)}</strong>
  </li>
}
