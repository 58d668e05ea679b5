// The chart's geometry. Each scene has a column, and each holder a band that runs through them all.
import ../rules/cap_table { Holder }
import ../rules/units { percent_of, whole }
import ./story { Story }

pub const column_width = 100

// A band is level across the middle of a column, and bends this far either side of its edges.
const bend = 24

// A band's edges in each scene, in hundredths of a point above the bottom of the chart.
pub data Band { holder: Holder, floors: List<Int>, ceilings: List<Int> }

// The followed person is at the bottom, so that the top of her band traces her stake.
pub fn stack(story: Story, followed: Str) -> List<Band> {
  names = story.people().sorted_by(name => name != followed)
  var below = story.scenes.map(_ => 0), bands = List<Band>()
  for holder in names.map(name => Holder.person(name)) + [Holder.pool] {
    floors = levels(story, below)
    for i, scene in story.scenes { below[i] += scene.table().held_by(holder) }
    bands.push(Band { holder, floors, ceilings: levels(story, below) })
  }

  bands
}

fn levels(story: Story, shares: [Int]) -> List<Int> {
  List.filled_by(shares.size, i => Int(percent_of(shares[i], story.scenes[i].table().issued)))
}

// These two are SVG paths, in a box that's `whole` high.
pub fn Band.top_edge(self) -> Text { "M{edge(@ceilings, 0, 1)}" }

pub fn Band.outline(self) -> Text {
  "{@top_edge()} L{edge(@floors.reversed(), @floors.size * column_width, -1)} Z"
}

// Traces the levels from `start`, rightward if `direction` is 1 and leftward if it's -1.
fn edge(levels: [Int], start: Int, direction: Int) -> Text {
  var path = "{start} {whole - (levels.first() else 0)}"
  for i in 1..levels.size {
    if levels[i] == levels[i - 1] { continue }
    x = start + direction * i * column_width
    (from, to) = (whole - levels[i - 1], whole - levels[i])
    path.add(" H{x - direction * bend} C{x} {from} {x} {to} {x + direction * bend} {to}")
  }

  "{path} H{start + direction * levels.size * column_width}"
}
