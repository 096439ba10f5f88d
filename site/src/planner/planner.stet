// The job form. Its drawing follows the part of the form that's open.
import widgets/shortcuts { Command }
import widgets/tabs
import ../draft { Tab }
import ../layout { Layout }
import ./bar_form { BarForm }
import ./findings { Findings }
import ./part_form { PartForm }
import ./steps { Steps }
import ./toolbar { Toolbar }
import ./viewer { BarViewer, PartViewer, StepViewer }

type Shortcut = undo | redo

const commands = [
  Command { id: Shortcut.undo, label: "Undo", keys: "mod+z" },
  Command { id: Shortcut.redo, label: "Redo", keys: "mod+shift+z" },
]

pub view Planner() at "/" in Layout {
  var listener = shortcuts.Listener()

  <title>"Lathe Job Approval"</title>
  <main
    class="planner"
    data-material={draft.plan.bar.material.name}
    on.keydown={match @listener.press(event, commands) {
      some(:undo) => draft.undo()
      some(:redo) => draft.redo()
      none => {}
    }}
  >
    <section class="form" aria-label="Job form">
      <hgroup>
        <h1>"Plan a job for the lathe"</h1>
        <p>
          "Every step must leave something solid to hold the bar by. Press Play to watch this plan, or start your own."
        </p>
      </hgroup>
      if draft.is_unreadable {
        <p class="alert warning" role="alert">
          "The saved plan couldn't be read. Your next change to this one will replace it."
        </p>
      }
      <Toolbar/>
      <div class="fields">
        <label>
          <span class="caption">"What you're making"</span>
          <input
            id="title"
            maxlength="80"
            value={draft.plan.title}
            on.change={draft.change(it => it.title = copy value)}
          />
        </label>
        <label>
          <span class="caption">"Your name"</span>
          <input
            id="member"
            maxlength="80"
            autocomplete="name"
            value={draft.plan.member}
            on.change={draft.change(it => it.member = copy value)}
          />
        </label>
      </div>
      <tabs.Tabs
        id="form"
        aria-label="Parts of the form"
        items={Tab.all}
        selected={draft.tab}
        on.select={draft.open_tab(value)}
      >
        view label(tab) { {tab.label} }
      </tabs.Tabs>
      <tabs.Panel id="form">
        match draft.tab {
          :bar => <BarForm/>
          :steps => <Steps/>
          :part => <PartForm/>
        }
      </tabs.Panel>
    </section>
    <div class="results">
      match draft.tab {
        :steps if not draft.plan.steps.is_empty() => <StepViewer index={draft.selected}/>
        :bar | :steps => <BarViewer/>
        :part => <PartViewer/>
      }
      <Findings/>
    </div>
  </main>
}
