import ./drawing/picture { Picture }
import ./rules/example { example }

view Page() {
  <main class="flow">
    <h1>"Wheelchair Fit Preview"</h1>
    <Picture scene={example().scenes()[0]}/>
  </main>
}
