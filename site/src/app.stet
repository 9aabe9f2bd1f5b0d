import icons { Icon }
import widgets/dialog
import widgets/tabs
import widgets/toasts
import ./session { Step }
import ./views/chair_form { ChairForm }
import ./views/files { FileButtons, Notice }
import ./views/home_form { HomeForm }
import ./views/resident_form { ResidentForm }
import ./views/sheet { SupplierList }
import ./views/stage { Stage }

view Page() {
  <div class="app">
    <header class="masthead">
      <h1><Icon name={icons.accessibility}/>"Wheelchair Fit Preview"</h1>
      <tabs.Tabs
        id="steps"
        class="steps"
        aria-label="Steps"
        items={Step.all}
        selected={session.step}
        on.select={session.go_to(value)}
      >
        view label(step) { {step.label} }
      </tabs.Tabs>
      <FileButtons/>
    </header>
    <Notice/>
    <main>
      <tabs.Panel id="steps" class="step">
        if session.step == :list { <SupplierList/> } else { <Workspace/> }
      </tabs.Panel>
    </main>
    <dialog.ConfirmDialog/>
    <toasts.ToastList/>
  </div>
}

view Workspace() {
  <div class="workspace">
    <section
      id="panel"
      class="panel"
      tabindex="-1"
      key={session.step}
      aria-label={session.step.label}
    >
      match session.step {
        :resident => <ResidentForm/>
        :home => <HomeForm/>
        :chair | :list => <ChairForm/>
      }
      if Step.all.get(Int(session.step) + 1) is some(next) { <NextButton next={next}/> }
      <small>"What you enter stays in this browser. To share it, save it as a file."</small>
    </section>
    <Stage/>
  </div>
}

view NextButton(next: Step) {
  fn go_on() {
    session.go_to(next)
    top = if next == :list { "desk" } else { "panel" }
    Window.focus(top)
    Window.scroll_to(top)
  }

  <button on.click={go_on()}>"Next: {next.label}" <Icon name={icons.arrow_right}/></button>
}
