import icons { Icon }
import ./examples/examples { Example }
import ./session
import ./views/downloads { Downloads }
import ./views/glossary { Glossary }
import ./views/overhead { Overhead }
import ./views/paste { PasteDialog }
import ./views/peaks { Peaks }
import ./views/pipeline { Pipeline }
import ./views/tables { Flaws, Trials }
import ./words/cautions { cautions }
import ./words/numbers { plain }
import ./words/times { describe_stretch }

view Page() {
  var is_pasting = false

  <header class="masthead">
    <p class="name"><Icon name={icons.activity}/>"Ground Motion"</p>
    <RecordPicker/>
    <div class="actions">
      <Downloads/>
      <button class="primary" on.click={@is_pasting = true}>
        <Icon name={icons.clipboard_paste}/>"Paste a record"
      </button>
    </div>
  </header>
  <main>
    <RecordTitle/>
    for caution in cautions(session.record, session.ground) {
      <p class="alert warning" role="status">{caution}</p>
    }
    <Pipeline/>
    <div class="results"><Peaks/><Overhead/></div>
    <div class="tables"><Trials/><div class="side"><Flaws/><Glossary/></div></div>
    <footer class="muted">
      "Ground Motion turns a station's raw counts into velocity and displacement. It all runs in this tab, and nothing is sent or stored."
    </footer>
  </main>
  if @is_pasting { <PasteDialog on.close={@is_pasting = false}/> }
}

view RecordPicker() {
  <div class="segmented" role="group" aria-label="Record">
    for example in Example.all {
      <button aria-pressed={session.example == example} on.click={session.open_example(example)}>
        {example.title}
      </button>
    }
    if session.has_own_record {
      <button aria-pressed={session.example is none} on.click={session.return_to_own_record()}>
        "Your record"
      </button>
    }
  </div>
}

view RecordTitle() {
  live seconds = session.record.timeline.seconds(session.record.timeline.size)
  live origin = if session.example is none {
    "Starts at {session.record.start}"
  } else {
    "A simulated record"
  }

  <hgroup class="record">
    <h1>{session.record.station.name}</h1>
    <p>
      "{@origin} · {plain(@seconds.round_to(2))} s at {plain(session.ground.hertz)} samples a second"
      if session.cleanup.trim is some(kept) {
        " · kept {describe_stretch(session.record.timeline, kept)}"
      }
      if not session.cleanup.strikes.is_empty() {
        " · {session.cleanup.strikes.size.with_noun("strike", "strikes")}"
      }
    </p>
  </hgroup>
}
