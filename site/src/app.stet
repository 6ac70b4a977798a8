import icons { Icon }
import ./views/home { Home }

view Page() {
  <header class="masthead">
    <a href="/"><Icon name={icons.cable}/>"Signal Cable Test Certificate"</a>
  </header>
  <Home/>
}
