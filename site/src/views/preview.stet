import ../following
import ../notepad
import ./chart { Chart }
import ./drop { Drop }
import ./grant_table { GrantTable }
import ./ownership_table { OwnershipTable }
import ./payout_table { PayoutTable }
import ./problems { Problems }
import ./summary { Leftovers, Summary, Waiting }
import ./workings { Decisions, Workings }

pub view Preview() {
  <div class="preview">
    if notepad.told.scenes.get(notepad.position) is some(scene) {
      <Chart/>
      if following.is_dividing and notepad.told.scenes.get(notepad.position - 1) is some(previous) {
        <Drop scene={scene} previous={previous}/>
      }
      <section class="scene">
        <header><h2>{scene.title(notepad.told.currency)}</h2><Summary scene={scene}/></header>
        if scene.outcome.proceeds is some(proceeds) {
          <PayoutTable proceeds={proceeds} holdings={scene.table()}/>
        } else {
          <OwnershipTable scene={scene}/>
          if scene.event is :round(round) and scene.outcome.closing is some(closing) {
            <Leftovers closing={closing} round={round}/>
          }
          <Waiting investments={scene.outcome.company.waiting}/>
        }
      </section>
      if scene.outcome.closing is some(closing) { <Workings closing={closing}/> }
      if scene.outcome.proceeds is some(proceeds) {
        <GrantTable proceeds={proceeds}/>
        <Decisions proceeds={proceeds}/>
      }
    } else {
      <div class="empty">
        <h2>"Every company starts with shares"</h2>
        <p>"Type a line such as “Maya has 4,000,000 shares”, and the story begins here."</p>
      </div>
    }
    <Problems/>
  </div>
}
