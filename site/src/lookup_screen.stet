// The first screen, where a clerk finds the place that a sender means.
import ./layout { Shell }

view LookupScreen() at "/" in Shell {
  <title>"Find a place"</title>
  <h1>"Where is the money going?"</h1>
}
