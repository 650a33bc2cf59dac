import ./rules/day { accident }
import ./scene/player { Player }

view Page() {
  <main class="light flow">
    <h1>"The Hovercraft Inquiry"</h1>
    <Player replay={accident} title="The day itself"/>
  </main>
}
