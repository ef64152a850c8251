// The page.
import ./ui/stage { Stage }

view Page() {
  <main>
    <Stage/>
    if stage.has_gpu == false { <p>"This page needs WebGPU."</p> }
  </main>
}
