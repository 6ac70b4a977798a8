import calls { CallError }
import icons { Icon }
import router
import widgets/dialog
import widgets/toasts
import ./store
import ./views/cable_screen { CableScreen, Step }
import ./views/home { Home }

// Deleting a cable is the one way to lose its log, so it's never done without asking.
claim before store.remove(_) { dialog.confirm returned true }

view Layout(children: view()) {
  <header class="masthead">
    <a href="/"><Icon name={icons.cable}/>"Signal Cable Test Certificate"</a>
    if router.query("cable") is not none { <a class="back" href="/">"Your cables"</a> }
  </header>
  if store.is_unavailable {
    <p class="alert danger" role="alert">
      "This browser won’t save anything, so download your work before you leave."
    </p>
  }
  children()
  <dialog.ConfirmDialog/>
  <toasts.ToastList/>
}

// The cable is in the query, so that a reload works on any host that serves plain files.
view Screen(cable: Text = "", edit step: Step = :testing) at "/" in Layout {
  if cable.is_empty() {
    <Home/>
  } else if store.cables.get(cable) is some(found) {
    <CableScreen key={cable} id={cable} it={found} step={edit @step}/>
  } else if not store.is_loading {
    <Missing>"That cable isn’t saved in this browser."</Missing>
  }
}

view NotFound(error: CallError) at else in Layout {
  <Missing>{error.message}</Missing>
}

view Missing(children: view()) {
  <main class="flow narrow">
    <h1>"Nothing here"</h1>
    <p>children()</p>
    <p><a href="/">"See your cables"</a></p>
  </main>
}
