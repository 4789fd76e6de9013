// The frame round every screen.
import icons { Icon }
import router
import widgets/dialog
import widgets/toasts
import ../store
import ./backups { BackupButton, Replaced, Unreadable }

pub view Layout(children: view()) {
  <div class="shell side">
    <header>
      <a class="brand" href="/"><Icon name={icons.book_open_check}/>"Permission Book"</a>
      <nav aria-label="Sections">
        <NavLink to="/" icon={icons.layout_dashboard}>"Overview"</NavLink>
        <NavLink to="/supporters" icon={icons.users}>"Supporters"</NavLink>
        <NavLink to="/households" icon={icons.house}>"Households"</NavLink>
        <NavLink to="/campaigns" icon={icons.send}>"Campaigns"</NavLink>
        <NavLink to="/import" icon={icons.clipboard_paste}>"Import"</NavLink>
        <NavLink to="/opt-outs" icon={icons.mail_x}>"Opt-outs"</NavLink>
        <NavLink to="/settings" icon={icons.settings}>"Settings"</NavLink>
      </nav>
      <small class="muted wide-only">{store.book.charity}</small>
    </header>
    <main class="flow">
      if store.is_unreadable {
        <Unreadable/>
      } else if store.is_replaced {
        <Replaced/>
      } else if not store.is_loading {
        <Banners/>
        children()
      }
    </main>
  </div>
  <dialog.ConfirmDialog/>
  <toasts.ToastList/>
}

view Banners() {
  if store.cannot_save {
    <div class="alert danger row" role="alert">
      "This browser couldn’t save the book, so your changes will be lost when the page closes."
      <BackupButton/>
    </div>
  }
  if store.is_sample {
    <div class="sample-note">
      "This is a made-up charity, so try anything."
      <button class="link" on.click={backups.start_empty_book()}>"Start your own book"</button>
    </div>
  }
}

view NavLink(to: Href, icon: icons.Drawing, children: view()) {
  live is_current = "/{router.segments().first() else ""}" == "{to}"

  <a href={to} aria-current={if @is_current { "page" }}>
    <Icon name={icon}/>children()
  </a>
}

pub view NotFound(children: view()) {
  <title>"Not found"</title>
  <div class="empty">
    <h1>children()</h1>
    <a href="/">"Go to the overview"</a>
  </div>
}
