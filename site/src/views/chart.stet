// Everyone's stake over time. The bands are stretched SVG, and the words lie over them in HTML.
import ../following
import ../notepad
import ../rules/units { whole }
import ../story/bands { Band, column_width, stack }
import ../story/figures
import ../story/story { Scene, name_of }
import ./holder { color_class }

// A thinner band than this has no room for words.
const least_labeled = 4_50

fn css_percent(hundredths: Int) -> F64 { F64(hundredths) / 100.0 }

pub view Chart() {
  live bands = stack(notepad.told, following.name)
  live count = notepad.told.scenes.size

  <section>
    <header>
      <h2>"Everyone’s stake"</h2>
      <label>
        "Following"
        <select value={following.name} on.change={following.follow(value)}>
          for person in notepad.people { <option value={person}>{person}</option> }
        </select>
      </label>
    </header>
    <div class="scroller" id="chart">
      <div class="plot" style.--columns={@count}>
        <svg
          viewBox="0 0 {@count * column_width} {whole}"
          preserveAspectRatio="none"
          aria-hidden="true"
        >
          for i, band in @bands key i {
            <path class="band {color_class(notepad.people, band.holder)}" d={band.outline()}/>
          }
          <path class="followed" d={@bands[0].top_edge()}/>
        </svg>
        for position, scene in notepad.told.scenes key position {
          <Column position={position} scene={scene} bands={@bands}/>
        }
      </div>
      <Names bands={@bands}/>
    </div>
  </section>
}

view Column(position: Int, scene: Scene, bands: [Band]) {
  <button
    class="plain column"
    class.later={position > notepad.position}
    aria-label="Show {scene.title()}"
    aria-pressed={position == notepad.position}
    on.click={notepad.go_to(scene.first_line)}
  >
    <span class="slices">
      for i, band in bands key i {
        stake = scene.table().stake(band.holder)
        floor = band.floors.get(position) else continue
        if stake == 0 { continue }
        <span
          class="slice"
          class.hers={i == 0}
          style.bottom="{css_percent(floor)}%"
          style.height="{css_percent(stake)}%"
          data-tip="{name_of(band.holder)}: {figures.stake(stake)}"
        >
          if stake >= least_labeled and (i == 0 or position == notepad.position) {
            {figures.stake(stake)}
          }
        </span>
      }
    </span>
    <span class="caption" class.round={scene.outcome.closing is not none}>
      {scene.title()}
      if scene.outcome.closing is some(closing) {
        <small>"{notepad.told.currency.amount(closing.deal.post_money)} post"</small>
      }
    </span>
  </button>
}

view Names(bands: [Band]) {
  <div class="names" aria-hidden="true">
    for i, band in bands key i {
      (floor, ceiling) = (band.floors.last() else 0, band.ceilings.last() else 0)
      if ceiling - floor < least_labeled { continue }
      <span style.bottom="{css_percent((floor + ceiling) / 2)}%">{name_of(band.holder)}</span>
    }
  </div>
}
