// Impossible Beam Brush. README.md says what's in each file.
import ./hand
import ./header { Header }
import ./stage { Stage }

view Page() {
  <div class="studio" on.keydown.escape={hand.abandon()}>
    <Header/>
    <main><Stage/></main>
  </div>
}
