// The nighttime screen.
import ./bedroom { Bedroom }
import ./vigil { vigil }

pub view Night(bed: vigil) {
  <div class="spread">
    <Bedroom bed={bed}/>
  </div>
}
