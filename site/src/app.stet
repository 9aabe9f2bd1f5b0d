import icons { Icon }
import widgets/dialog
import widgets/tabs
import widgets/toasts
import ./session { Step }
import ./views/chair_form { ChairForm }
import ./views/files { ExampleNotice, FileButtons }
import ./views/home_form { HomeForm }
import ./views/resident_form { ResidentForm }
import ./views/sheet { SupplierList }
import ./views/stage { Stage }

view Page() {
  <div class="app">
    <header class="masthead">
      <h1><Icon name={icons.accessibility}/>"Wheelchair Fit Preview"</h1>
      <tabs.Tabs
        id="steps"
        class="steps"
        aria-label="Steps"
        items={Step.all}
        selected={session.step}
        on.select={session.go_to(value)}
      >
        view label(step) { {step.label} }
      </tabs.Tabs>
      <FileButtons/>
    </header>
    <ExampleNotice/>
    <main>
      <tabs.Panel id="steps" class="step">
        if session.step == :list { <SupplierList/> } else { <Workspace/> }
      </tabs.Panel>
    </main>
    <dialog.ConfirmDialog/>
    <toasts.ToastList/>
  </div>
}

view Workspace() {
  <div class="workspace">
    <section class="panel" key={session.step} aria-label={session.step.label}>
      match session.step {
        :resident => <ResidentForm/>
        :home => <HomeForm/>
        :chair | :list => <ChairForm/>
      }
    </section>
    <Stage/>
  </div>
}
