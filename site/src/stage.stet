// The canal: its canvases, with a clear button over each piece and ring.
import browser
import ./stage/buttons { TargetButtons }
import ./stage/canvases { Canvases }
import ./stage/sizing

pub view Stage() {
  <div class="stage">
    <div class="picture" on.mount={sizing.watch(element)}>
      <Canvases/>
      <TargetButtons/>
    </div>
  </div>
}
