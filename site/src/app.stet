// Supporter Permission Book. The rules are in rules/, the saved book is in store.stet, and each
// screen has a file in screens/.
import calls { CallError }
import site
import ./screens/layout { Layout }
import ./screens/supporters

const config = site.Config { language: "en-GB" }

view Missing(error: CallError) at else in Layout {
  <title>"Not found"</title>
  <div class="empty">
    <h1>{error.message}</h1>
    <a href="/">"Go to the overview"</a>
  </div>
}
