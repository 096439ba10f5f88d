// The frame around every screen.
import icons { Icon }
import router
import widgets/toasts
import widgets/tooltips
import ./drawing/metal { Paints }
import ./shop

pub view Layout(children: view()) {
  live screen = router.segments().first() else ""
  live waiting = shop.desk.cards.count(card => card.verdict == :waiting)

  <div class="shell">
    <header>
      <a class="brand" href="/"><Icon name={icons.cog}/>"Lathe Job Approval"</a>
      <nav>
        <a href="/" aria-current={if @screen == "" { "page" }}>
          <Icon name={icons.pencil_ruler}/>"Plan a job"
        </a>
        <a href="/cards" aria-current={if @screen == "cards" { "page" }}>
          <Icon name={icons.clipboard_check}/>"Job cards"
          if @waiting > 0 {
            <span class="badge warning">{@waiting}<span class="sr-only">" waiting"</span></span>
          }
        </a>
        <a href="/limits" aria-current={if @screen == "limits" { "page" }}>
          <Icon name={icons.sliders_horizontal}/>"Shop limits"
        </a>
      </nav>
    </header>
    if shop.is_unreadable {
      <p class="alert danger" role="alert">
        "The saved limits and job cards couldn't be read, so nothing can be submitted or approved. Tell the steward, who can replace them under Shop limits."
      </p>
    }
    children()
  </div>
  <Paints/>
  <toasts.ToastList/>
  <tooltips.Tooltips/>
}
