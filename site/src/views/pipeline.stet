// The pipeline's steps as tabs, over the traces that the chosen one gives.
import widgets/tabs
import ../session
import ../stage { Stage }
import ./chart { Chart }

pub view Pipeline() {
  <section class="panel pipeline" aria-label="Pipeline">
    <tabs.Tabs
      id="steps"
      aria-label="Steps"
      items={Stage.all}
      selected={session.stage}
      on.select={session.show(value)}
    >
      view label(stage) {
        <span class="step">
          <b aria-hidden="true">"{Int(stage) + 1}"</b><span>{stage.title}</span>
        </span>
      }
    </tabs.Tabs>
    <tabs.Panel id="steps"><Chart stage={session.stage}/></tabs.Panel>
  </section>
}
