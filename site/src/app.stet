// Impossible Beam Brush. README.md says what's in each file.
import ./header { Header }
import ./stage { Stage }

view Page() {
  <div class="studio">
    <Header/>
    <main><Stage/></main>
  </div>
}
