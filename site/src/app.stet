// Supporter Permission Book. The rules are in rules/, the saved book is in store.stet, and each
// screen has a file in screens/.
import calls { CallError }
import site
import widgets/dialog
import ./screens/addresses
import ./screens/campaign
import ./screens/campaigns
import ./screens/import_list
import ./screens/layout { Layout, NotFound }
import ./screens/overview
import ./screens/settings
import ./screens/supporter
import ./screens/supporters
import ./store

// The book is only ever replaced after the officer has said yes to a question.
claim before store.replace_with(_) { dialog.confirm returned true }

const config = site.Config { language: "en-GB" }

view Missing(error: CallError) at else in Layout { <NotFound>{error.message}</NotFound> }
