// What's around every screen.
import icons { Icon }
import router
import widgets/toasts
import ./parts/entry_forms { EntryForms }

pub view Frame(children: view()) {
  live section = router.segments().first() else ""

  <div class="shell">
    <header>
      <a class="brand" href="/"><Icon name={icons.moon_star}/>"Noise Diary"</a>
      <nav>
        <a href="/" aria-current={if @section is "" | "nights" { "page" }}>
          <Icon name={icons.moon}/>"Nights"
        </a>
        <a href="/patterns" aria-current={if @section == "patterns" { "page" }}>
          <Icon name={icons.repeat}/>"Patterns"
        </a>
      </nav>
    </header>
    <main class="flow">children()</main>
    <EntryForms/>
    <toasts.ToastList/>
  </div>
}
