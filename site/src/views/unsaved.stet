// While this is drawn, the browser asks before the page is reloaded or closed.
import router

pub view Unsaved() {
  task ask { await router.ask_before_leaving("Leave without saving?") }
}
