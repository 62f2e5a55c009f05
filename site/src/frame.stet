// What's around every screen.
import icons { Icon }
import router
import widgets/toasts
import ./parts/entry_forms { EntryForms }
import ./parts/street_form { StreetButton }
import ./state

pub view Frame(children: view()) {
  <div class="shell">
    <header>
      <a class="brand" href="/"><Icon name={icons.moon_star}/>"Noise Diary"</a>
      <nav>
        <a href="/" aria-current={current("") else current("nights")}>
          <Icon name={icons.moon}/>"Nights"
        </a>
        <a href="/patterns" aria-current={current("patterns")}>
          <Icon name={icons.repeat}/>"Patterns"
        </a>
        <a href="/promise" aria-current={current("promise")}>
          <Icon name={icons.handshake}/>"Promise"
        </a>
        <a href="/summary" aria-current={current("summary")}>
          <Icon name={icons.file_text}/>"Summary"
        </a>
        <a href="/entries" aria-current={current("entries")}><Icon name={icons.list}/>"Entries"</a>
        <a href="/share" aria-current={current("share")}><Icon name={icons.users}/>"Share"</a>
      </nav>
    </header>
    <main class="flow">
      <StorageTrouble/>
      <EntryForms/>
      if state.is_example and current("share") is none { <ExampleNotice/> }
      children()
    </main>
    <toasts.ToastList/>
  </div>
}

view StorageTrouble() {
  if state.has_save_failed {
    <p class="alert danger screen-only" role="alert">
      <span>
        "This browser couldn't save your latest changes. "
        <a href="/share">"Download the diary"</a>
        " before you close this tab."
      </span>
    </p>
  }
  if state.is_unreadable {
    <p class="alert danger screen-only" role="alert">
      <span>
        "The diary that was saved here can't be read. To get it back, "
        <a href="/share">"open your last file, or a neighbor's"</a> "."
      </span>
    </p>
  }
}

view ExampleNotice() {
  <div class="example screen-only">
    <span>
      <b>"A made-up example."</b>" Three neighbors are keeping track of the loading yard next door."
    </span>
    <StreetButton class="primary small">"Start your own diary"</StreetButton>
  </div>
}

fn current(section: Str) -> Literal? {
  if (router.segments().first() else "") == section { "page" } else { none }
}
