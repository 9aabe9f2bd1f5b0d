import ./drawing/marks { marks }
import ./drawing/picture { Picture }
import ./rules/example { example }

view Page() {
  <main class="flow">
    <h1>"Wheelchair Fit Preview"</h1>
    for scene in example().scenes() {
      <div id="scene-{scene.id}">
        <Picture scene={scene} marks={marks(scene.group, scene.seated)}/>
      </div>
    }
  </main>
}
