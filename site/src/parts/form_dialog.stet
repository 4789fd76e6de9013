// A form in a dialog. Neither a stray click outside it nor Back throws away what has been typed.
import router
import widgets/dialog

pub view FormDialog(
  title: Str,
  accept: Str,
  problem: Str?,
  on.submit,
  on.close,
  children: view(),
  is_wide: Bool = false,
) {
  task guard_what_was_typed {
    await router.ask_before_leaving("Leave this form without saving it?")
  }

  <dialog.AlertDialog aria-label={title} class.wide-dialog={is_wide} on.close={on.close()}>
    <form on.submit={on.submit()}>
      <h2>{title}</h2>
      children()
      if problem is some(message) { <p class="alert danger" role="alert">{message}</p> }
      <footer>
        <button type="button" class="ghost" on.click={on.close()}>"Cancel"</button>
        <button class="primary">{accept}</button>
      </footer>
    </form>
  </dialog.AlertDialog>
}

// What to save for one field. If it wasn't changed, whatever another tab has saved since stands.
pub fn merge<T: Equal + Copy + Owned>(opened: T, typed: T, saved: T) -> T {
  if typed == opened { saved } else { typed }
}
