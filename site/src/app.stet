import ./rules/day { accident }
import ./scene/player { Player }
import ./story/generate { generate }

view Page() {
  <main class="light flow">
    <h1>"The Hovercraft Inquiry"</h1>
    <Player case={generate(1)} replay={accident} title="The day itself"/>
  </main>
}
