// A game in which a net on a whirling tether catches dead satellites.
import ./stage { Stage }

view Page() {
  <main class="dark"><Stage/></main>
}
