import widgets/dialog
import widgets/shortcuts
import widgets/tabs
import widgets/toasts
import widgets/tooltips
import ./desk
import ./shown
import ./views/docket { Docket }
import ./views/masthead { ClosedMasthead, Masthead }
import ./views/past_weeks { PastWeeks }
import ./views/sheet { Sheet }
import ./views/steps { Step }
import ./views/summary { Summary }
import ./views/tickets { Tickets }
import ./views/yield_table { YieldTable }

type Shortcut = undo | redo

const commands = [
  shortcuts.Command { id: Shortcut.undo, label: "Undo", keys: "mod+z" },
  shortcuts.Command { id: Shortcut.redo, label: "Redo", keys: "mod+shift+z" },
]

view Page() {
  var listener = shortcuts.Listener()

  fn press(key: KeyEvent) {
    // Undo would change this week out of sight.
    if shown.is_closed { return }

    shortcut = @listener.press(key, commands) else return
    match shortcut {
      :undo => desk.go_back()
      :redo => desk.go_forward()
    }
  }

  <div class="page" on.keydown={press(event)}>
    if shown.closed is some(closed) { <ClosedMasthead closed={closed}/> } else { <Masthead/> }
    <main>
      <div class="glance"><Summary/></div>
      if shown.is_closed { <div><Tickets/></div> } else { <Work/> }
    </main>
    <toasts.ToastList/>
    <dialog.ConfirmDialog/>
    <tooltips.Tooltips/>
  </div>
}

view Work() {
  <div class="work">
    <tabs.Tabs
      id="steps"
      aria-label="Parts of the form"
      items={Step.all}
      selected={steps.current}
      on.select={steps.open(value)}
    >
      view label(step) { {step.title} }
    </tabs.Tabs>
    <tabs.Panel id="steps" class="panel">
      match steps.current {
        :docket => <Docket/>
        :sheet => <Sheet/>
        :yields => <YieldTable/>
        :past => <PastWeeks/>
        :tickets => {}
      }
      // The tickets are what's printed, whichever step is open.
      <div class="printout" class.print-only={steps.current != :tickets}><Tickets/></div>
    </tabs.Panel>
  </div>
}
