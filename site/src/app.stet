import icons { Icon }
import ./examples/examples { Example }
import ./session
import ./views/peaks { Peaks }
import ./words { plain }

view Page() {
  <header class="masthead">
    <p class="name"><Icon name={icons.activity}/>"Ground Motion"</p>
    <RecordPicker/>
  </header>
  <main>
    <RecordTitle/>
    <Peaks/>
  </main>
}

view RecordPicker() {
  <div class="segmented" role="group" aria-label="Record">
    for example in Example.all {
      <button aria-pressed={session.example == example} on.click={session.open_example(example)}>
        {example.title}
      </button>
    }
  </div>
}

view RecordTitle() {
  live seconds = session.record.timeline.seconds(session.record.timeline.size)

  <hgroup class="record">
    <h1>{session.record.station.name}</h1>
    <p>
      "A simulated record · {plain(@seconds.round_to(2))} s at {plain(session.ground.hertz)} samples a second"
    </p>
  </hgroup>
}
