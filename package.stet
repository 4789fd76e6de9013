stet 56 sha384:658c0ceddce032c2ec93ad0d6c2df790ca35b82e3f3ce2910de0543e517042ed50e513aa28f6096ac7d51be6bb79e9c1

// The sites that the page may load from or send to. It checks each address against this as it runs (stet doc NEEDS, Pages).
limits site
  may connect to self
  // No screen can save a book without going through the claims in app.stet.
  only site/src/store may use storage.records, Storage
  // A record is only closed or reopened on its own form, and a statement struck out in its history.
  only site/src/screens/person_form, site/src/sample may use site/src/rules/book.Book.set_closure
  only site/src/screens/history may use site/src/rules/book.Book.set_struck_out
  // An opt-out or a bounce is only cleared on the screen that lists them.
  only site/src/screens/opt_outs_and_bounces may use site/src/rules/book.Book.clear_notices

ui site/
