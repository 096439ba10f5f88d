// A form that follows a bar through each planned cut on the shop's lathe.
import ./draft
import ./drawing/metal { Paints }
import ./planner/findings { Findings }
import ./planner/steps { Steps }
import ./planner/viewer { StepViewer }

view Page() {
  <Paints/>
  <main class="planner" data-material={draft.plan.bar.material.name}>
    <section class="form"><Steps/></section>
    <div class="results"><StepViewer index={draft.selected}/><Findings/></div>
  </main>
}
