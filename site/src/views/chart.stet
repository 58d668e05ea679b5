// Everyone's stake over time. The bands are stretched SVG, and the words lie over them in HTML.
import page
import ../following
import ../notepad
import ../rules/units { whole }
import ../story/bands { Band, column_width, stack }
import ../story/figures
import ../story/story { Scene, name_of }
import ./holder { color_class }

// A thinner band than this has no room for words.
const least_labeled = 4_50

// And one thinner than this is under a pixel, so it gets no tooltip. A long story has thousands.
const least_pointed_at = 25

fn css_percent(hundredths: Int) -> F64 { F64(hundredths) / 100.0 }

fn scroll_to_shown_column() {
  frame = page.rect("#chart") else return
  plot = page.rect("#chart svg") else return
  shown = page.rect("#chart [aria-pressed=true]") else return
  if shown.x >= frame.x and shown.x + shown.width <= frame.x + frame.width { return }
  left = shown.x - plot.x - (frame.width - shown.width) / 2.0
  Window.scroll("chart", left.to_int() else 0, 0)
}

pub view Chart() {
  live bands = stack(notepad.told, following.name)
  live count = notepad.told.scenes.size

  // A long story scrolls sideways, and the shown column has to stay in sight.
  task follow_cursor {
    restart on notepad.position

    loop {
      await next_draw()
      scroll_to_shown_column()
      await Window.wait_for(["resize"])
    }
  }

  <section>
    <header>
      <hgroup>
        <h2>"Everyone’s stake"</h2>
        <p>"Click a drop to see what caused it."</p>
      </hgroup>
      <label>
        <span class="wide-only">"Following"</span>
        <select aria-label="Following" value={following.name} on.change={following.follow(value)}>
          for person in notepad.people { <option value={person}>{person}</option> }
        </select>
      </label>
    </header>
    <div class="scroller" id="chart">
      <div class="plot" style.--columns={@count}>
        <svg
          viewBox="0 0 {@count * column_width} {whole}"
          preserveAspectRatio="none"
          aria-hidden="true"
        >
          for i, band in @bands key i {
            <path class="band {color_class(notepad.people, band.holder)}" d={band.outline()}/>
          }
          <path class="followed" d={@bands[0].top_edge()}/>
        </svg>
        for position, scene in notepad.told.scenes key position {
          <DropMarker position={position} scene={scene}/>
          <Column position={position} scene={scene} bands={@bands}/>
        }
      </div>
      <Names bands={@bands}/>
    </div>
  </section>
}

view Column(position: Int, scene: Scene, bands: [Band]) {
  title = scene.title(notepad.told.currency)

  <button
    class="plain column"
    class.later={position > notepad.position}
    aria-label="Show {title}"
    aria-pressed={position == notepad.position}
    on.click={notepad.go_to(scene.first_line)}
  >
    <span class="slices">
      for i, band in bands key i {
        stake = scene.table().stake(band.holder)
        floor = band.floors.get(position) else continue
        if stake == 0 or (i > 0 and stake < least_pointed_at) { continue }
        <span
          class="slice"
          class.hers={i == 0}
          class.thin={stake < least_labeled}
          style.bottom="{css_percent(floor)}%"
          style.height="{css_percent(stake)}%"
          data-tip="{name_of(band.holder)}: {figures.stake(stake)}"
        >
          if i == 0 or (stake >= least_labeled and position == notepad.position) {
            {figures.stake(stake)}
          }
        </span>
      }
    </span>
    <span class="caption" class.round={scene.outcome.closing is not none}>
      {title}
      if scene.outcome.closing is some(closing) {
        <small>"{notepad.told.currency.amount(closing.deal.post_money)} post"</small>
      }
    </span>
  </button>
}

// A button on the followed person's line, where it falls into this scene.
view DropMarker(position: Int, scene: Scene) {
  drop = -notepad.told.change_at(position, following.holder)

  if drop <= 0 { return }

  is_open = following.is_dividing and position == notepad.position

  <button
    class="plain marker"
    style.--column={position}
    style.--level={css_percent(scene.table().stake(following.holder) + drop / 2)}
    aria-label="{following.name}’s drop at {scene.title(notepad.told.currency)}"
    aria-expanded={is_open}
    on.click={
      if is_open { following.stop_dividing() } else { following.divide_drop(following.name, scene) }
    }
  >
    {figures.change(-drop)}
  </button>
}

view Names(bands: [Band]) {
  <div class="names" aria-hidden="true">
    for i, band in bands key i {
      (floor, ceiling) = (band.floors.last() else 0, band.ceilings.last() else 0)
      if ceiling - floor < least_labeled { continue }
      <span style.bottom="{css_percent((floor + ceiling) / 2)}%">{name_of(band.holder)}</span>
    }
  </div>
}
