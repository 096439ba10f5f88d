// A form that follows a bar through each planned cut on the shop's lathe.
import ./draft
import ./drawing/metal { Paints }
import ./planner/steps { Steps }

view Page() {
  <Paints/>
  <main class="flow" data-material={draft.plan.bar.material.name}>
    <h1>{draft.plan.title}</h1>
    <Steps/>
  </main>
}
