// The first screen.
import ./layout { Shell }

view HomeScreen() at "/" in Shell {
  <main class="flow">
    <h1>"My parts"</h1>
    <p class="empty">"Nothing has been released for you yet."</p>
  </main>
}
