import icons { Icon }
import ./views/chair_form { ChairForm }
import ./views/stage { Stage }

view Page() {
  <div class="app">
    <header class="masthead">
      <h1><Icon name={icons.accessibility}/>"Wheelchair Fit Preview"</h1>
    </header>
    <main class="workspace">
      <section class="panel"><ChairForm/></section>
      <Stage/>
    </main>
  </div>
}
