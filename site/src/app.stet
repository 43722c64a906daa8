import icons { Icon }
import ./desk
import ./rules/examples { Example }
import ./views/configurator { Configurator }
import ./views/ladder { Ladder }
import ./views/sheet { Sheet }
import ./views/suggestions { Suggestions }
import ./views/verdict { Reminder, Verdict }
import ./views/viewer { Viewer }

view Page() {
  <div class="page">
    <Masthead/>
    <main>
      <div class="answer">
        if desk.is_unreadable {
          <p class="alert warning">"Your saved voyage couldn’t be read, so this is an example."</p>
        }
        <Verdict voyage={desk.plan} outcome={desk.outcome}/>
        <Viewer voyage={desk.plan} outcome={desk.outcome}/>
      </div>
      <aside class="panel" aria-label="The voyage">
        <Reminder voyage={desk.plan} outcome={desk.outcome}/>
        <Configurator/>
      </aside>
      <div class="findings">
        if desk.outcome is :offered(offer) { <Ladder voyage={desk.plan} offer={offer}/> }
        <Suggestions/>
        if desk.outcome is :offered(offer) { <Sheet voyage={desk.plan} offer={offer}/> }
      </div>
    </main>
  </div>
}

view Masthead() {
  <header class="masthead dark">
    <h1><Icon name={icons.anchor}/>"Bulk Ship Voyage Fit"</h1>
    <div class="examples" role="group" aria-label="Example voyages">
      <span class="eyebrow">"Try"</span>
      for example in Example.all {
        <button
          class="small ghost"
          aria-pressed={desk.plan == example.voyage()}
          on.click={desk.open(example.voyage())}
        >
          {example.label}
        </button>
      }
    </div>
    <div class="history">
      <button
        class="small ghost"
        aria-label="Undo"
        disabled={not desk.can_undo}
        on.click={desk.undo_change()}
      >
        <Icon name={icons.undo_2}/><span class="wide-only">"Undo"</span>
      </button>
      <button
        class="small ghost"
        aria-label="Redo"
        disabled={not desk.can_redo}
        on.click={desk.redo_change()}
      >
        <Icon name={icons.redo_2}/><span class="wide-only">"Redo"</span>
      </button>
    </div>
  </header>
}
