// The pipeline's steps as tabs, over the chosen one's settings and traces.
import widgets/tabs
import ../session
import ../stage { Stage }
import ../words/numbers { plain }
import ./chart { Chart }
import ./edits { Edits }
import ./settings { Settings }

pub view Pipeline() {
  <section class="panel pipeline" id="pipeline" aria-label="Pipeline">
    <tabs.Tabs
      id="steps"
      aria-label="Steps"
      items={Stage.all}
      selected={session.stage}
      on.select={session.show(value)}
    >
      view label(stage) {
        <span class="step">
          <b aria-hidden="true">"{Int(stage) + 1}"</b>
          <span>{stage.title}</span>
          <small aria-hidden="true">{summary(stage)}</small>
        </span>
      }
    </tabs.Tabs>
    <tabs.Panel id="steps">
      <div class="workbench">
        <Settings stage={session.stage}/>
        <Chart stage={session.stage}/>
      </div>
      if session.stage == :order { <Edits key={session.openings}/> }
    </tabs.Panel>
  </section>
}

fn summary(stage: Stage) -> Text {
  match stage {
    :order => session.record.tally.duplicates.with_noun("duplicate", "duplicates")
    :calibrate => "counts to cm/s²"
    :level => "first {plain(session.cleanup.rest_seconds)} s"
    :rotate => "by {plain(session.cleanup.azimuth)}°"
    :filter => "below {plain(session.analysis.filter.corner())} Hz"
    :velocity => "added up once"
    :displacement => "added up twice"
  }
}
